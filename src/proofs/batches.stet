// Why a job with no refusals has a copy of each outline that's drawn in a part.
part of batches

pub proof fn drawn_outlines_are_copied(
  written: [Statement],
  layout: Layout,
  drawn: [Request],
  made: [Batch],
) {
  require every outline in drawn {
    layout.has_placed_part_at(outline.line, written)
      and every _, part in layout.parts { part.end != outline.line }
  }

  require every batch in made { batch.copies_its_part(layout, drawn) }
  require every statement in written {
    if statement.begins_with("place") {
      any batch in made { batch.is_written_as(statement) }
    }
  }

  claim every outline in drawn {
    any batch in made { has_line(batch.outlines, outline.line) }
  }

  prove every outline in drawn {
    every batch in made {
      if layout.parts.get(batch.part_name) is some(part) and part.line < outline.line < part.end {
        has_line(batch.outlines, outline.line)
      }
    }
  } by {
    if layout.parts.get(batch.part_name) is some(part) {
      first_copy_has(batch, drawn.filter(each => part.line < each.line < part.end), outline)
    }
  }
}

proof fn first_copy_has(batch: Batch, outlines: [Request], outline: Request) {
  require batch.has_as_copies(batch.outlines, outlines), outlines.has(outline)
  claim has_line(batch.outlines, outline.line)

  if outlines.find(outline) is some(at) {
    prove at < batch.outlines.size and at % outlines.size == at
  }
}
