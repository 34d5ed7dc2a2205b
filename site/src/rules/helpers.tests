import ./orchard { Orchard, read_orchard }
import ./plots { Plot }

pub fn at(name: Str) -> Plot { Plot.from_name(name) else panic("there's no such plot") }

pub fn planted(text: Str) -> Orchard { read_orchard(text) else panic("that isn't an orchard") }
