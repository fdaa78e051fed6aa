// Laws, which are made of equations and inequations between products of variables and elements.
import ./grid { Element, Order }

// A variable is a position in its law's `variables`.
pub type Term = variable(Size) | element(Element) | product(Term, Term)

pub table Relation | sign: Str {
  equal            | "="
  unequal          | "≠"
}

// A law says that if all of its conditions are true, so is one of its alternatives.
pub table Role | in_a_failure: Str {
  condition    | "true"
  alternative  | "false"
}

pub data Statement { role: Role, left: Term, relation: Relation, right: Term }

// A true inequation keeps its law if it's an alternative, and a false equation if it's a condition.
// The other two kinds of statement keep it when their sides are equal.
pub fn Statement.keeps_by_differing(self) -> Bool { (@role is :condition) == (@relation is :equal) }

// The statements are in the order that she wrote them. `variables` has each letter that they use,
// in alphabetical order.
pub data Law { statements: List<Statement>, variables: List<Char> }

// The one equation that a plain law consists of. This is none for any other law.
pub fn Law.equation(self) -> read Statement? {
  [only] = @statements else return none
  if only.role is :alternative and only.relation is :equal { only } else { none }
}

pub fn Law.is_plain(self) -> Bool { @equation() is not none }

// The number of levels of products.
pub fn Term.depth(self) -> Int {
  :product(left, right) = self else return 0
  1 + max(left.depth(), right.depth())
}

// The number of variables, elements and products.
fn Term.size(self) -> Int {
  :product(left, right) = self else return 1
  1 + left.size() + right.size()
}

pub fn Law.size(self) -> Int {
  @statements.sum(statement => statement.left.size() + statement.right.size())
}

pub spec fn Term.names(self, wanted: Element) -> Bool {
  match self {
    :variable(_) => false
    :element(element) => element == wanted
    :product(left, right) => left.names(wanted) or right.names(wanted)
  }
}

pub spec fn Law.names(self, element: Element) -> Bool {
  any statement in @statements {
    statement.left.names(element) or statement.right.names(element)
  }
}

// A table of this order has every element that the law names.
pub spec fn Law.fits(self, order: Order) -> Bool {
  every element: Element {
    if @names(element) { element < order }
  }
}

fn Term.elements(self) -> List<Element> {
  claim every element: Element { result.has(element) == @names(element) }

  match self {
    :variable(_) => []
    :element(element) => [element]
    :product(left, right) => left.elements() + right.elements()
  }
}

// The elements that the law names outright.
pub fn Law.elements(self) -> List<Element> {
  claim every element: Element { result.has(element) == @names(element) }

  @statements.flat_map(statement => statement.left.elements() + statement.right.elements())
}

// The smallest table that has those elements.
pub fn Law.least_order(self) -> Order {
  claim every order: Order { @fits(order) == (result <= order) }

  (@elements().max() else 0) + 1
}

// Every inner product gets brackets, since the operation may not be associative.
pub fn Term.text(self, variables: [Char] = []) -> Text {
  match self {
    :variable(index) => "{variables[index]}"
    :element(element) => "{element}"
    :product(left, right) => "{left.factor_text(variables)}·{right.factor_text(variables)}"
  }
}

fn Term.factor_text(self, variables: [Char]) -> Text {
  if self is :product(_, _) { "({@text(variables)})" } else { @text(variables) }
}

pub fn Statement.text(self, variables: [Char]) -> Text {
  "{@left.text(variables)} {@relation.sign} {@right.text(variables)}"
}

// `delimiter` goes around each statement.
pub fn Law.text(self, delimiter: Str = "") -> Text {
  conditions = @texts_of(:condition, delimiter).join(" and ")
  alternatives = @texts_of(:alternative, delimiter).join(" or ")
  if conditions.is_empty() { alternatives } else { "if {conditions} then {alternatives}" }
}

// Inside a sentence, quotes keep the law's own "if" and "or" apart from the words around it.
pub fn Law.cited(self) -> Text {
  if @has_words() { "\"{@text()}\"" } else { @text() }
}

pub fn Law.has_words(self) -> Bool { @statements.size > 1 }

fn Law.texts_of(self, role: Role, delimiter: Str) -> List<Text> {
  @statements.filter_map(statement => {
    if statement.role == role { "{delimiter}{statement.text(@variables)}{delimiter}" } else { none }
  })
}
