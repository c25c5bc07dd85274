import ./fixtures { oak }

const shelf = Dimensions { length: 600, width: 400 }

fn sheet(grain: Grain?, blemishes: [Rect] = []) -> Panel { oak(900, 500, blemishes, grain) }

fn corners_of_spots(panel: Panel, grain: Grain?) -> List<(Int, Int)> {
  spots = Part { material: "oak", size: shelf, grain }.spots(panel, clear_areas.of(panel), :usual)
  spots.map(spot => (Int(spot.left), Int(spot.bottom)))
}

test "a part is turned only to follow the grain, or if it needs none" {
  across = Part { material: "oak", size: shelf, grain: :width }
  expect across.footprints(sheet(:width), :usual) == [shelf]
  expect across.footprints(sheet(:length), :usual) == [shelf.turned()]
  expect across.footprints(sheet(none), :usual).is_empty()
  expect Part { ..across, grain: none }.footprints(sheet(:length), :usual)
    == [shelf, shelf.turned()]
  expect Part { ..across, material: "ash" }.footprints(sheet(:width), :usual).is_empty()
}

test "a part can be laid with its longer side along the panel's length or its width" {
  part = Part { material: "oak", size: each(shelf, shelf.turned()), grain: none }
  panel = sheet(each(none, Grain.length, Grain.width))
  expect part.footprints(panel, :along_length) == [shelf]
  expect part.footprints(panel, :along_width) == [shelf.turned()]
}

test "a part is tried in each corner, unless it would only fit against its grain" {
  expect corners_of_spots(sheet(:length), :length) == [(0, 0), (300, 0), (0, 100), (300, 100)]
  expect corners_of_spots(sheet(:width), :length).is_empty()
}

test "a part may touch a blemish, but not cover any of it" {
  cracks = [
    Rect { left: 99, bottom: 0, right: 100, top: 500 },
    Rect { left: 700, bottom: 0, right: 701, top: 500 },
  ]
  expect corners_of_spots(sheet(none, cracks), none) == [(100, 0), (100, 100)]
  expect corners_of_spots(sheet(none, [cracks[0], Rect { ..cracks[1], left: 699 }]), none)
    .is_empty()
}
