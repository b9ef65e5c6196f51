// Turns a rule into a tree of plans, one for each quantifier. Every quantifier becomes a count: a
// for-all asks whether the number of records that break it is zero.

import ./syntax { Binder, Field, Node }
import ./values { Combiner, Scalar, Value, compared, is_less }

// What the enclosing condition wants to know about a count. It's only rechecked when the answer
// changes, so a there-exists costs nothing more when it gets a second witness.
internal type Question =
  | how_many
  | more_than(Int)
  | fewer_than(Int)
  | exactly(Int)
  | nothing  // For a rule's chain of for-alls, which reports its violations itself.

internal fn Question.answer(self, count: Int) -> Value {
  match self {
    :how_many => :number(count)
    :more_than(limit) => :flag(count > limit)
    :fewer_than(limit) => :flag(count < limit)
    :exactly(wanted) => :flag(count == wanted)
    :nothing => :flag(false)
  }
}

// A value that's at hand when a record is checked.
internal type Operand =
  | column(Int)    // A field of that record.
  | argument(Int)  // A field of a record that an enclosing quantifier chose.

internal type Operator = equal | less | call(Combiner)

internal fn Operator.apply(self, a: Value, b: Value) -> Value {
  claim result == @outcome(a, b)

  match self {
    :equal => :flag(a == b)
    :less => :flag(is_less(a, b))
    :call(function) => function.call(a, b)
  }
}

internal spec fn Operator.outcome(self, a: Value, b: Value) -> Value {
  match self {
    :equal => :flag(a == b)
    :less => compared(a, b)
    :call(function) => function.outcome(a, b)
  }
}

internal type Expr =
  | constant(Value)
  | operand(Operand)
  | negation(Expr)
  | conjunction(List<Expr>)
  | binary(Operator, Expr, Expr)
  | ask(Int, List<Operand>)  // The answer of an inner plan, for these arguments.

// Whether an expression reads nothing but the record that's being checked.
fn Expr.is_local(self) -> Bool {
  match self {
    :constant(_) | :operand(:column(_)) => true
    :operand(:argument(_)) | :ask(..) => false
    :negation(part) => part.is_local()
    :conjunction(parts) => parts.all(part => part.is_local())
    :binary(_, a, b) => a.is_local() and b.is_local()
  }
}

// A column that has to equal an argument, so that records can be looked up by it.
internal data Join { column: Int, argument: Int }

fn Expr.as_join(self) -> Join? {
  match self {
    :binary(:equal, :operand(:column(column)), :operand(:argument(argument)))
        | :binary(:equal, :operand(:argument(argument)), :operand(:column(column))) => {
      Join { column, argument }
    }
    else => none
  }
}

// One of the records that a violation names.
internal data Subject { collection: Text, id: Operand }

// Counts the records of a collection that meet all of its filters, joins and conditions.
internal data Plan<R: Owned> {
  collection: Text?,  // The outermost plan has none, and checks its condition just once.
  columns: List<Field<R>>,
  filters: List<Expr>,  // These read only the record.
  joins: List<Join>,
  conditions: List<Expr>,
  question: Question,
  subjects: List<Subject>?,  // If there's a list, each record that's counted is a violation.
  inner: List<Plan<R>>,
}

// A plan for each of the rule's clauses.
internal fn plan_rule<R: Owned + Copy>(rule: Node<R>) -> List<Plan<R>> {
  require rule.is_well_formed()

  rule.clauses().map(clause => {
    var scope = Scope<R> { binder: none }
    scope.plan(clause.conjuncts(false), :nothing)
  })
}

// Collects what one quantifier's condition reads, as that is compiled.
type Scope<R: Owned + Copy> {
  binder: Binder?,
  columns: List<Field<R>> = [],
  arguments: List<(Int, Field<R>)> = [],
  subjects: List<Subject>? = none,
  inner: List<Plan<R>> = [],
}

fn Scope.plan(edit self, conjuncts: [Node<R>], question: Question) -> Plan<R> {
  var filters = List<Expr>(), joins = List<Join>(), conditions = List<Expr>()
  for conjunct in conjuncts {
    // allow(may-not-terminate): each call gets a part of the rule, or conjuncts made of its parts.
    expr = @compile(conjunct)
    if expr.as_join() is some(join) {
      joins.push(join)
    } else if @binder is not none and expr.is_local() {
      filters.push(expr)
    } else {
      conditions.push(expr)
    }
  }

  is_in_chain = @subjects is not none or @inner.any(plan => plan.question is :nothing)
  Plan {
    collection: @binder?.collection,
    columns: @columns,
    filters,
    joins,
    conditions,
    question: if is_in_chain { :nothing } else { question },
    subjects: @subjects,
    inner: @inner,
  }
}

fn Scope.compile_all(edit self, conjuncts: [Node<R>]) -> Expr {
  :conjunction(conjuncts.map(conjunct => @compile(conjunct)))
}

fn Scope.compile(edit self, node: Node<R>) -> Expr {
  match node {
    :constant(value) => :constant(value)
    :field(variable, field) => :operand(@operand(variable, field))
    :negation(inner) => :negation(@compile(inner))
    :conjunction(_) => @compile_all(node.conjuncts(true))
    :implication(..) | :for_all(..) => :negation(@compile_all(node.conjuncts(false)))

    :less(:constant(:number(n)), :count(binder, body)) => @ask(binder, body, :more_than(n))
    :less(:count(binder, body), :constant(:number(n))) => @ask(binder, body, :fewer_than(n))
    :equal(:count(binder, body), :constant(:number(n))) => @ask(binder, body, :exactly(n))
    :equal(:constant(:number(n)), :count(binder, body)) => @ask(binder, body, :exactly(n))
    :count(binder, body) => @ask(binder, body, :how_many)

    :equal(a, b) => :binary(:equal, @compile(a), @compile(b))
    :less(a, b) => :binary(:less, @compile(a), @compile(b))
    :call(function, a, b) => :binary(:call(function), @compile(a), @compile(b))

    :subject(chain) => {
      @subjects = chain.map(binder => {
        Subject { collection: binder.collection, id: @operand(binder.variable, :id) }
      })

      :constant(true.to_value())
    }
  }
}

fn Scope.ask(edit self, binder: Binder, body: Node<R>, question: Question) -> Expr {
  var scope = Scope<R> { binder }
  @inner.push(scope.plan(body.conjuncts(true), question))
  :ask(@inner.size - 1, scope.arguments.map(((variable, field)) => @operand(variable, field)))
}

// Only an id is shared by those who read it. Two of the app's functions may be `==` and yet give
// different values, if they hold Sets in different orders, or 0.0 and -0.0.
fn Scope.operand(edit self, variable: Int, field: Field<R>) -> Operand {
  if @binder?.variable == variable {
    if field is :id and @columns.find(:id) is some(position) { return :column(position) }
    @columns.push(field)
    return :column(@columns.size - 1)
  }

  if field is :id and @arguments.find((variable, :id)) is some(position) {
    return :argument(position)
  }

  @arguments.push((variable, field))
  :argument(@arguments.size - 1)
}
