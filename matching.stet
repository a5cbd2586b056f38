// Finds which statements match one on a list, without comparing them with each of its entries.
part of apart

// The statements on a list. Those that match each other are one pattern.
type Patterns<K: Key + Copy + Owned, L: Key + Copy + Owned> {
  numbering: Numbering<K, L>,
  forms: Set<Form>,
  // For each form, a statement on the list that has it.
  examples: ProofOnly<List<Statement<K, L>>>,
}
  claim @examples.size == @forms.size
  claim every at, example in @examples { @numbering.is_form(example, @forms.key_at(at)) }

// Keys and labels needn't have an order, so those on the list go by their positions here.
type Numbering<K: Key + Copy + Owned, L: Key + Copy + Owned> { keys: Set<K>, labels: Set<L> }

// Two statements match if they have the same form. Its pairs and labels are in ascending order, and
// no label is repeated.
type Form = same(Size, Size) | different(Size, Size) | one_of(Size, List<Size>)

fn Patterns.of(statements: [Statement<K, L>]) -> Patterns<K, L> {
  claim never panics
  claim every example in result.examples { statements.has(example) }
  claim every statement in statements { statement.is_on(result.examples) }

  numbering = Numbering.of(statements)
  var forms = Set<Form>()
  spec var examples: [Statement<K, L>] = []
  for done, statement in statements {
    invariant examples.size == forms.size
    invariant every at, example in examples { numbering.is_form(example, forms.key_at(at)) }
    invariant every example in examples { statements.has(example) }
    invariant every at in 0..done { statements[at].is_on(examples) }

    form = numbering.form(statement) else panic("its keys and labels have been numbered")
    proof forms_tell_matches(numbering, statement, form)
    if forms.put(form) {
      spec examples = examples + [statement]
    }
  }

  Patterns { numbering, forms, examples: proof_only(examples) }
}

// Returns the number of the pattern that a statement matches, if any.
fn Patterns.find(self, statement: Statement<K, L>) -> Size? {
  claim never panics
  claim if result is some(at) { at < @forms.size }
  claim every at, example in @examples { (result == at) == statement.matches(example) }

  form = try @numbering.form(statement)
  proof forms_tell_matches(@numbering, statement, form)
  @forms.position(form)
}

fn Numbering.of(statements: [Statement<K, L>]) -> Numbering<K, L> {
  claim every statement in statements { result.covers(statement) }

  var numbering = Numbering { keys: Set<K>(), labels: Set<L>() }
  for done, statement in statements {
    invariant every at in 0..done { numbering.covers(statements[at]) }

    match statement {
      :same(a, b) | :different(a, b) => {
        numbering.keys.add(a)
        numbering.keys.add(b)
      }
      :one_of(key, labels) => {
        numbering.keys.add(key)
        numbering.labels.extend(labels)
      }
    }
  }

  numbering
}

// Returns none if the statement names a key or a label that has no number.
fn Numbering.form(self, statement: Statement<K, L>) -> Form? {
  claim (result is not none) == @covers(statement)
  claim if result is some(form) { @is_form(statement, form) }

  match statement {
    :same(a, b) | :different(a, b) => {
      first = try @keys.position(a)
      second = try @keys.position(b)
      (low, high) = (min(first, second), max(first, second))
      if statement is :same(_, _) { :same(low, high) } else { :different(low, high) }
    }
    :one_of(key, labels) => :one_of(try @keys.position(key), try @label_numbers(labels))
  }
}

fn Numbering.label_numbers(self, labels: [L]) -> List<Size>? {
  claim (result is not none) == every label in labels { @labels.has(label) }
  claim if result is some(numbers) { @are_numbers_of(labels, numbers) }

  var numbers = List<Size>()
  for done, label in labels {
    invariant numbers.size == done
    invariant every at in 0..done { @labels.position(labels[at]) == numbers[at] }

    numbers.push(try @labels.position(label))
  }

  numbers.sort()
  numbers.dedup()
  numbers
}
