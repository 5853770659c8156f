fn printed(lists: [List<Spell>]) -> List<u8> {
  var out = List<u8>()
  print_spells(lists, Zone.new_utc(), bytes => out.extend(bytes))
  out
}

test "more spells than the buffer holds are each printed once, in order" {
  spells = List.filled_by(1000, i => Spell { from: 600 * i, to: 601 * i, lowest: -1.5, highest: 4 })
  lines = spells.flat_map(spell => printed([[spell]])[heading.size..])
  expect lines.size > 2 * buffer_size
  expect printed([spells[..700], [], spells[700..]]) == concat([heading, lines])
}
