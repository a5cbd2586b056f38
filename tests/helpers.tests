// What the example tests share.
import ../apart { Groups, Statement }

pub type Book = Groups<Text, Text>
pub type Said = Statement<Text, Text>

pub fn recorded(statements: [Said]) -> Book {
  var groups = Book.new()
  for statement in statements { groups.record(statement) }
  groups
}
