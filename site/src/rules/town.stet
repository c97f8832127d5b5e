// The town is made up. Each block is a feeder, which can only be switched off as a whole.

pub const block_count = 16

pub type Kind = houses | towers | shops | works | hospital | pumps

// `share` is the block's percentage of the town's demand.
pub table Block | label: Str   | people: Int | share: Int | kind: Kind {
  hillcrest     | "Hillcrest"  | 27_000      | 6          | :houses
  northgate     | "Northgate"  | 41_000      | 7          | :towers
  orchard       | "Orchard"    | 24_000      | 5          | :houses
  waterworks    | "Waterworks" | 12_000      | 5          | :pumps
  college       | "College"    | 31_000      | 6          | :shops
  hospital      | "Hospital"   | 18_000      | 7          | :hospital
  midtown       | "Midtown"    | 44_000      | 8          | :towers
  parkside      | "Parkside"   | 29_000      | 6          | :houses
  old_town      | "Old Town"   | 35_000      | 6          | :shops
  market        | "Market"     | 33_000      | 7          | :shops
  station       | "Station"    | 39_000      | 7          | :towers
  eastfield     | "Eastfield"  | 28_000      | 5          | :houses
  foundry       | "Foundry"    | 21_000      | 7          | :works
  docks         | "Docks"      | 23_000      | 6          | :works
  riverside     | "Riverside"  | 42_000      | 7          | :towers
  saltmarsh     | "Saltmarsh"  | 33_000      | 5          | :houses
}

expect Block.all.size == block_count
expect Block.all.sum(block => block.share) == 100
expect Block.all.sum(block => block.people) == 480_000
