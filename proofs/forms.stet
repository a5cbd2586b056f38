// Why two statements match exactly if they have the same form. None of this is compiled.
part of apart

// Each of the statement's keys and labels has a number.
spec fn Numbering.covers(self, statement: Statement<K, L>) -> Bool {
  match statement {
    :same(a, b) | :different(a, b) => @keys.has(a) and @keys.has(b)
    :one_of(key, labels) => @keys.has(key) and every label in labels { @labels.has(label) }
  }
}

spec fn Numbering.is_form(self, statement: Statement<K, L>, form: Form) -> Bool {
  match (statement, form) {
    (:same(a, b), :same(low, high)) | (:different(a, b), :different(low, high)) => @keys.position(a)
        is some(first)
      and @keys.position(b) is some(second)
      and low == min(first, second)
      and high == max(first, second)
    (:one_of(key, labels), :one_of(number, numbers)) =>
      @keys.position(key) == number and @are_numbers_of(labels, numbers)
    else => false
  }
}

// The list has the numbers of just these labels, in ascending order.
spec fn Numbering.are_numbers_of(self, labels: [L], numbers: [Size]) -> Bool {
  (every label in labels {
    @labels.position(label) is some(number) and numbers.has(number)
  })
    and (every number in numbers { number < @labels.size and labels.has(@labels.key_at(number)) })
    and numbers.strictly_sorted((a, b) => a < b)
}

proof fn forms_tell_matches<K: Key + Copy + Owned, L: Key + Copy + Owned>(
  numbering: Numbering<K, L>,
  statement: Statement<K, L>,
  form: Form,
) {
  require numbering.is_form(statement, form)
  claim every other: Statement<K, L>, its_form: Form {
    if numbering.is_form(other, its_form) { (form == its_form) == statement.matches(other) }
  } by {
    if form is :one_of(_, numbers) and its_form is :one_of(_, others) and statement.matches(other) {
      same_members_sorted(numbers, others, (a, b) => a < b)
    }
  }
}
