import ./fixtures { Person, entry_of }
import ./records { Layout }

test "lines are as interpolation makes them, on a page of any size" (
  triples: List<(Person, Person, Person)>,
  section: Section,
  page_bytes: u16,
) {
  layout = Layout { fields: 3, width: 8 }
  var part = Part(layout, 0), expected = ""
  part.make_room(triples.size * layout.size() + records.padding)
  for i, triple in triples {
    fields = [entry_of(triple.0 / 8 * 11), entry_of(triple.1), entry_of(triple.2)]
    layout.store(edit part.bytes, i * layout.size(), fields)
    expected.add(match section {
      :entries => "entry {fields[0]} cluster {fields[1]}\n"
      :links => "link {fields[1]} {fields[2]} cluster {fields[0]}\n"
    })
  }

  part.select(0, triples.size * layout.size())
  var page = Page(page_bytes % 1000), written = List<u8>()
  page.write_with(section, part, part.order, text => written.extend(text))
  expect written == expected.bytes
}
