// A block's buildings, as SVG paths in a picture that's 90 wide and 44 high.
import ../rules/town { Block, Kind }

pub const width = 90
pub const ground = 44

type Roof = flat | gable | chimney | mast | tank | cross
data Building { width: Int, floors: Int, roof: Roof = :flat }

const floor_height = 6

fn buildings(kind: Kind) -> List<Building> {
  match kind {
    :houses => [
      Building { width: 17, floors: 2, roof: :gable },
      Building { width: 17, floors: 1, roof: :gable },
      Building { width: 22, floors: 2, roof: :gable },
      Building { width: 17, floors: 1, roof: :gable },
    ]
    :towers => [
      Building { width: 17, floors: 4 },
      Building { width: 22, floors: 5, roof: :mast },
      Building { width: 17, floors: 3 },
      Building { width: 17, floors: 6 },
    ]
    :shops => [
      Building { width: 22, floors: 2 },
      Building { width: 12, floors: 4, roof: :gable },
      Building { width: 22, floors: 3 },
      Building { width: 17, floors: 2, roof: :gable },
    ]
    :works => [
      Building { width: 32, floors: 2, roof: :chimney },
      Building { width: 12, floors: 1 },
      Building { width: 32, floors: 3, roof: :chimney },
    ]
    :hospital => [
      Building { width: 22, floors: 3 },
      Building { width: 32, floors: 4, roof: :cross },
      Building { width: 22, floors: 3 },
    ]
    :pumps => [
      Building { width: 27, floors: 2 },
      Building { width: 12, floors: 4, roof: :tank },
      Building { width: 37, floors: 1 },
    ]
  }
}

pub data Skyline { walls: Text = "", windows: Text = "" }

// Each block starts its row from a different building, so that those of one kind don't look alike.
pub fn of(block: Block) -> Skyline {
  row = buildings(block.kind)
  first = if block.kind is :hospital | :pumps { 0 } else { Int(block) + Int(block) / 4 }
  var skyline = Skyline {}, left = 4
  for index in 0..row.size {
    building = row[(first + index) % row.size]
    top = ground - building.floors * floor_height - 3
    skyline.walls.add(box(left, top, building.width, ground - top) + roof(building, left, top))
    skyline.windows.add(windows(building, left, top, Int(block) + index))
    left += building.width + 3
  }

  skyline
}

fn box(x: Int, y: Int, across: Int, down: Int) -> Text { "M{x} {y}h{across}v{down}h-{across}z" }

fn roof(building: Building, left: Int, top: Int) -> Text {
  middle = left + building.width / 2
  match building.roof {
    :flat => ""
    :gable => "M{left - 1} {top}L{middle} {top - 7}L{left + building.width + 1} {top}z"
    :chimney => box(left + 4, top - 14, 4, 14) + box(left + 12, top - 9, 4, 9)
    :mast => box(middle, top - 8, 1, 8)
    :tank => box(left - 4, top - 10, building.width + 8, 10)
    :cross => box(middle - 2, top - 12, 4, 12) + box(middle - 6, top - 8, 12, 4)
  }
}

// A few windows are left out, as if nobody were home.
fn windows(building: Building, left: Int, top: Int, seed: Int) -> Text {
  var path = ""
  for floor in 0..building.floors {
    for column in 0..building.width / 5 {
      if (floor * 5 + column * 3 + seed) % 7 == 0 { continue }
      path.add(box(left + 2 + column * 5, top + 3 + floor * floor_height, 3, 3))
    }
  }

  path
}

test "every block has lights to lose, and fits in its picture" {
  block = each(Block.all)
  expect not of(block).windows.is_empty()
  expect buildings(block.kind).sum(building => building.width + 3) + 4 <= width
}
