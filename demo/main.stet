// Sorts the duplicates out of an address book, asking only what doesn't already follow, and then
// corrects two of the answers and retires a label.
import apart { Groups, Report }

// Stands in for the reviewer, who knows who each entry really is.
const entries: List<(Text, Text)> = [
  ("Ann Lee", "ann"),
  ("A. Lee", "ann"),
  ("Anna Lee", "anna"),
  ("Lee, Ann", "ann"),
  ("Lee & Co", "firm"),
  ("Lee and Company", "firm"),
]

fn review(edit book: Groups<Text, Text>) {
  identity = Map.of_pairs(entries)
  while book.undecided(limit: 1) is [(a, b)] {
    is_same = identity[a] == identity[b]
    Console.print("Is {a} the same as {b}? {if is_same { "Yes" } else { "No" }}")
    if is_same { book.merge(a, b) } else { book.separate(a, b) }
  }
}

fn print_report(report: Report<Text, Text>) {
  for statement in report.removed { Console.print("  Gone: {statement}") }
  for pieces in report.splits {
    Console.print("  Unmerge: {pieces.map(piece => piece.join(" = ")).join(" | ")}")
  }
}

fn correct(edit book: Groups<Text, Text>) {
  Console.print("\nIt turns out that A. Lee is Anna Lee after all:")
  print_report(book.overrule(:same("A. Lee", "Anna Lee")))

  Console.print("\nThe two firms were merged by a slip:")
  print_report(book.take_back([:same("Lee and Company", "Lee & Co")]))
  for (a, b) in book.undecided() { Console.print("  Open again: {a} | {b}") }
}

fn main() {
  var book = Groups<Text, Text>.new()
  for (name, _) in entries { book.add(name) }
  book.restrict("A. Lee", ["person"])
  book.restrict("Lee & Co", ["company", "charity"])
  book.restrict("Lee and Company", ["company"])
  review(edit book)

  Console.print("\nThe groups are:")
  for group in book.all() { Console.print("  {group.join(" = ")}") }

  Console.print("\nNobody was asked whether Lee, Ann is Lee and Company, because:")
  for reason in book.explain("Lee, Ann", "Lee and Company") { Console.print("  {reason}") }

  book.merge("A. Lee", "Anna Lee") catch refusal { Console.print("\nRefused: {refusal}") }
  correct(edit book)

  Console.print("\nCharity is no longer a category:")
  for restriction in book.retire("charity") { Console.print("  Struck from: {restriction}") }
}
