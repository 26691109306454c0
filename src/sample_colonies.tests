// Helpers that make colonies for the tests of the pictures.
import ./colony { Colony }
import ./roles { Role }

pub fn with_diver(colony: Colony, bird: Int) -> Colony {
  colony.with_diver(colony.penguins[bird].name) else panic("a bird answers to its own name")
}

// Every bird has a name of 19 wide letters and an unusual character, so it's held to a length.
pub fn with_long_names(colony: Colony) -> Colony {
  colony.recast(List.filled_by(colony.penguins.size, bird => Role {
    name: "W".repeat(bird) + "M".repeat(19 - bird) + "\u{2e3b}",
  }))
}
