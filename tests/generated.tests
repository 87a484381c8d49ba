// The types of generated inputs, which describe networks of five nodes named "0" to "4".
import ./helpers { Arrow }

pub type Few = Int where 0 <= it < 5
pub type Tenths = Int where 0 <= it <= 10
pub type FewLinks = List<(Few, Few, Tenths)> where it.size <= 7
pub type FewNodes = List<Few> where it.size <= 3
pub type FewSamples = Int where 1 <= it <= 100
pub type SmallGoal = Int where 0 <= it <= 21
pub type SmallLimit = Int where 0 <= it <= 6

// Each node's size, or none to leave them all unset.
pub type FiveSizes = [Few; 5]?

pub fn names_of(nodes: [Few]) -> List<Text> { nodes.map(n => "{n}") }

pub fn arrows_of(links: [(Few, Few, Tenths)]) -> List<Arrow> {
  links.map(((from, to, tenths)) => Arrow {
    from: "{from}",
    to: "{to}",
    chance: F64(tenths) / 10.0,
  })
}

pub fn sizes_of(five: FiveSizes) -> List<(Text, Int)> {
  sizes = five else return []
  List.filled_by(5, n => ("{n}", Int(sizes[n])))
}
