// A claim is only as good as its words, so this tries them on reprints that are nearly right.
import ./helpers { print_all, records_of }

// In a shape, a dot is a sheet and ( ) is a document. All sheets are alike, as are all documents.
fn outputs_shaped(shape: Str) -> List<Output> {
  lines = shape.replace(".", "page p; end page;").replace("(", "indivisible d;")
  print_all(records_of("load 1 A4; {lines.replace(")", "end document;")}"))
}

test "an excerpt can't split, merge or empty a document" {
  original = outputs_shaped("(...)(.)(.)")
  chosen = [true, false, true, false, true]
  claim is_excerpt(outputs_shaped("(..)(.)"), original, chosen)

  wrong = each("(.)(.)(.)", "(...)", "(.)(..)", "(..)()(.)", "(.().)(.)")
  claim not is_excerpt(outputs_shaped(wrong), original, chosen)
}
