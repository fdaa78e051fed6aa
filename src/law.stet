// Laws, which are equations between products of variables and elements.
import ./grid { Element, Order }

// A variable is a position in its law's `variables`.
pub type Term = variable(Size) | element(Element) | product(Term, Term)

// `variables` has each letter that the law uses, in alphabetical order.
pub data Law { left: Term, right: Term, variables: List<Char> }

// The number of levels of products.
pub fn Term.depth(self) -> Int {
  :product(left, right) = self else return 0
  1 + max(left.depth(), right.depth())
}

// The number of variables, elements and products.
fn Term.size(self) -> Int {
  :product(left, right) = self else return 1
  1 + left.size() + right.size()
}

pub fn Law.size(self) -> Int { @left.size() + @right.size() }

pub spec fn Term.names(self, wanted: Element) -> Bool {
  match self {
    :variable(_) => false
    :element(element) => element == wanted
    :product(left, right) => left.names(wanted) or right.names(wanted)
  }
}

pub spec fn Law.names(self, element: Element) -> Bool {
  @left.names(element) or @right.names(element)
}

// A table of this order has every element that the law names.
pub spec fn Law.fits(self, order: Order) -> Bool {
  every element: Element {
    if @names(element) { element < order }
  }
}

fn Term.elements(self) -> List<Element> {
  claim every element: Element { result.has(element) == @names(element) }

  match self {
    :variable(_) => []
    :element(element) => [element]
    :product(left, right) => left.elements() + right.elements()
  }
}

// The elements that the law names outright.
pub fn Law.elements(self) -> List<Element> {
  claim every element: Element { result.has(element) == @names(element) }

  @left.elements() + @right.elements()
}

// The smallest table that has those elements.
pub fn Law.least_order(self) -> Order {
  claim every order: Order { @fits(order) == (result <= order) }

  (@elements().max() else 0) + 1
}

// Every inner product gets brackets, since the operation may not be associative.
pub fn Term.text(self, variables: [Char] = []) -> Text {
  match self {
    :variable(index) => "{variables[index]}"
    :element(element) => "{element}"
    :product(left, right) => "{left.factor_text(variables)}·{right.factor_text(variables)}"
  }
}

fn Term.factor_text(self, variables: [Char]) -> Text {
  if self is :product(_, _) { "({@text(variables)})" } else { @text(variables) }
}

pub fn Law.text(self) -> Text { "{@left.text(@variables)} = {@right.text(@variables)}" }
