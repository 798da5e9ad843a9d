import ./samples { plan_of }

test "a corrected, struck and moved transcript becomes pieces" {
  plan = plan_of("mä oon tota kesä mökillä", `{A} Minä olen ~~tota~~ {A: kesämökillä}`)
  expect plan.pieces.map(piece => (piece.start, piece.end)) == [(3900, 5500), (900, 2600)]
  expect plan.running_length == 3300
}

test "marks that leave neighbors together make no cut" {
  plan = plan_of("no ei ole", each("[[no]] [[ei ole]]", `no {A: ei} {A} ole`, "no ~~öö~~ ei ole"))
  expect plan.pieces == [Piece { from: 0, to: 3, start: 900, end: 3500 }]
}
