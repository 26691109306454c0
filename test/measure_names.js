// Runs in the page that names_in_a_browser.stet makes, and replaces that with what it finds.
const faults = [];
const labels = [...document.querySelectorAll("text")];
for (const font of ["Liberation Sans", "DejaVu Sans"]) {
  document.body.style.fontFamily = `${font}, sans-serif`;
  const drawn = labels.map(label => label.getBBox().width);

  // A label's natural width is what it has with nothing but its size and weight.
  const bare = labels.map(label => {
    const twin = label.cloneNode(true);
    for (const name of ["textLength", "transform", "letter-spacing"]) twin.removeAttribute(name);
    return label.parentNode.appendChild(twin);
  });
  const natural = bare.map(twin => twin.getBBox().width);
  for (const twin of bare) twin.remove();

  labels.forEach((label, at) => {
    const [kind, room] = label.parentNode.classList;
    const report = fault => faults.push(`${label.textContent} in ${font} ${fault}`);
    if (drawn[at] > Number(room) + 0.5) report(`takes ${drawn[at]} of ${room}`);
    if (kind === "usual" && Math.abs(drawn[at] - natural[at]) > 0.01) {
      report(`is ${(drawn[at] / natural[at]).toFixed(2)} times its natural width`);
    }
  });
}

document.body.textContent =
  [`${faults.length} faults in ${labels.length} labels`, ...faults.slice(0, 40)].join("\n");
