// Profiles on the example's chain that several files use. Each is the values of its three lines.

pub const sea = "-1.8,-1.8,-1.8,-1.8,-1.8,-1.8,-1.8,-1.8"

// These two show the surface at 0.3 m, the top of the ice at 0.5 m and its bottom at 1.5 m.
pub const snowy: List<Text> = [
  "-25.8,-25.8,-25.8,-25.8,-18.8,-11.8,-10.8,-9.8",
  "-8.8,-7.8,-6.8,-5.8,-4.8,-3.8,-2.8,-1.8",
  sea,
]

pub const snowy_and_colder: List<Text> = [
  "-28.2,-28.2,-28.2,-28.2,-20.5,-12.8,-11.7,-10.6",
  "-9.5,-8.4,-7.3,-6.2,-5.1,-4,-2.9,-1.8",
  sea,
]
