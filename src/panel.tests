import ./fixtures { oak }

test "a piece takes its share of the blemishes, measured from its own corner" {
  blemishes = [
    Rect { left: 0, bottom: 0, right: 600, top: 500 },
    Rect { left: 590, bottom: 190, right: 620, top: 230 },
    Rect { left: 880, bottom: 400, right: 890, top: 410 },
  ]

  panel = oak(900, 500, blemishes, grain: :width)
  expect panel.piece(Rect { left: 600, bottom: 200, right: 900, top: 500 }) == Panel {
    ..panel,
    size: Dimensions { length: 300, width: 300 },
    blemishes: [
      Rect { left: 0, bottom: 0, right: 20, top: 30 },
      Rect { left: 280, bottom: 200, right: 290, top: 210 },
    ],
  }
}
