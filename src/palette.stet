// The colors that every colony shares. The birds' own colors are in colors.stet.
import ./canvas { Color }

pub const ink: Color = 0x1b2236
pub const plumage: Color = 0x27304a
pub const flipper: Color = 0x4a5878
pub const white: Color = 0xffffff
pub const belly_shade: Color = 0xd5deeb
pub const beak: Color = 0xffa022
pub const far_foot: Color = 0xd97a12
pub const steel: Color = 0x93a1b5
pub const cardboard: Color = 0xdcae6c
pub const straw: Color = 0xffd23e
pub const water: Color = 0x58aee0
pub const deep_water: Color = 0x1f6fb5
pub const ice: Color = 0xc3e1f0
pub const ice_outline: Color = 0x94bfd8

pub const paper: Color = 0xf3f8fa

// No sprite uses this unless a cast gives it as a code, so it can be keyed out of a PPM sheet.
pub const sky: Color = 0xe4f2f7
