// Turns a rule into a tree of plans, one for each quantifier. Every quantifier becomes a count: a
// for-all asks whether the number of records that break it is zero.

part proofs/planning

import ./meaning { World, breaks }
import ./records { RecordId, Store }
import ./syntax {
  Binder, Field, Node, are_plain, counting_some, is_broken_under, is_chain, is_clause, is_link,
  is_plain, one_more,
}
import ./tallying {
  Scene, answer, count_among, counts, filtering, finds, finds_at, named, no_record, pick, row,
  row_key, scene, size, tally_key,
}
import ./values { Combiner, Scalar, Value, compared, id_in, is_less }

// What the enclosing condition wants to know about a count. It's only rechecked when the answer
// changes, so a there-exists costs nothing more when it gets a second witness.
internal type Question =
  | how_many
  | more_than(Int)
  | fewer_than(Int)
  | exactly(Int)
  | nothing  // For a rule's chain of for-alls, which reports its violations itself.

internal fn Question.answer(self, count: Int) -> Value {
  match self {
    :how_many => :number(count)
    :more_than(limit) => :flag(count > limit)
    :fewer_than(limit) => :flag(count < limit)
    :exactly(wanted) => :flag(count == wanted)
    :nothing => :flag(false)
  }
}

// A value that's at hand when a record is checked.
internal type Operand =
  | column(Int)    // A field of that record.
  | argument(Int)  // A field of a record that an enclosing quantifier chose.

internal type Operator = equal | less | call(Combiner)

internal fn Operator.apply(self, a: Value, b: Value) -> Value {
  claim result == @outcome(a, b)

  match self {
    :equal => :flag(a == b)
    :less => :flag(is_less(a, b))
    :call(function) => function.call(a, b)
  }
}

internal spec fn Operator.outcome(self, a: Value, b: Value) -> Value {
  match self {
    :equal => :flag(a == b)
    :less => compared(a, b)
    :call(function) => function.outcome(a, b)
  }
}

internal type Expr =
  | constant(Value)
  | operand(Operand)
  | negation(Expr)
  | conjunction(List<Expr>)
  | binary(Operator, Expr, Expr)
  | ask(Int, List<Operand>)  // The answer of an inner plan, for these arguments.

// Whether an expression reads nothing but the record that's being checked.
fn Expr.is_local(self) -> Bool {
  claim result == reads_only_columns(self)

  match self {
    :constant(_) | :operand(:column(_)) => true
    :operand(:argument(_)) | :ask(..) => false
    :negation(part) => part.is_local()
    :conjunction(parts) => parts.all(part => part.is_local())
    :binary(_, a, b) => a.is_local() and b.is_local()
  }
}

// A column that has to equal an argument, so that records can be looked up by it.
internal data Join { column: Int, argument: Int }

fn Expr.as_join(self) -> Join? {
  match self {
    :binary(:equal, :operand(:column(column)), :operand(:argument(argument)))
        | :binary(:equal, :operand(:argument(argument)), :operand(:column(column))) => {
      Join { column, argument }
    }
    else => none
  }
}

// One of the records that a violation names.
internal data Subject { collection: Text, id: Operand }

// Counts the records of a collection that meet all of its filters, joins and conditions.
internal data Plan<R: Owned> {
  collection: Text?,  // The outermost plan has none, and checks its condition just once.
  columns: List<Field<R>>,
  filters: List<Expr>,  // These read only the record.
  joins: List<Join>,
  conditions: List<Expr>,
  question: Question,
  subjects: List<Subject>?,  // If there's a list, each record that's counted is a violation.
  inner: List<Plan<R>>,
}

// Whether this plan, or one inside it, counts records of this collection.
internal fn Plan.ranges_over(self, collection: Text) -> Bool {
  @collection == collection or @inner.any(plan => plan.ranges_over(collection))
}

// A row and a tally are in one group if these two give the same key.

internal inline fn Plan.key_for_columns<R: Owned + Copy>(self, columns: [Value]) -> List<Value> {
  claim result == row_key(self, columns)

  @joins.map(join => columns[join.column])
}

internal inline fn Plan.key_for_arguments<R: Owned + Copy>(
  self,
  arguments: [Value],
) -> List<Value> {
  claim result == tally_key(self, arguments)

  @joins.map(join => arguments[join.argument])
}

// A plan for each of the rule's clauses.
internal fn plan_rule<R: Owned + Copy>(rule: Node<R>) -> List<Plan<R>> {
  require rule.is_well_formed()
  claim every store: Store<R> {
    every records: List<RecordId> {
      breaks(store, rule, records) == any plan in result { finds(plan, store, [], records) }
    }
  }

  var plans = List<Plan<R>>()
  clauses = rule.clauses()
  for clause in clauses { plans.push(plan_clause(clause)) }

  plans
}

fn plan_clause<R: Owned + Copy>(clause: Node<R>) -> Plan<R> {
  proved require is_clause(clause)
  claim finds_exceptions(result, clause)

  var scope = Scope<R> { binder: none }
  conjuncts = clause.conjuncts(false)
  plan = scope.plan(conjuncts, :nothing)
  proof starting(scope, plan, conjuncts, clause)
  plan
}

// Collects what one quantifier's condition reads, as that is compiled.
type Scope<R: Owned + Copy> {
  binder: Binder?,
  columns: List<Field<R>> = [],
  arguments: List<(Int, Field<R>)> = [],
  subjects: List<Subject>? = none,
  inner: List<Plan<R>> = [],
}
  claim @binder is not none or @columns.is_empty()
  claim every argument in @arguments { @binder?.variable != argument.0 }

// What a record has to meet to be counted.
type Tests { filters: List<Expr> = [], joins: List<Join> = [], conditions: List<Expr> = [] }

fn Tests.add(edit self, take expr: Expr, has_record: Bool) {
  claim @are_extended(old self, expr), has_record or @filters.size == old @filters.size

  if expr.as_join() is some(join) {
    @joins.push(join)
  } else if has_record and expr.is_local() {
    @filters.push(expr)
  } else {
    @conditions.push(expr)
  }
}

fn Scope.plan(edit self, conjuncts: [Node<R>], question: Question) -> Plan<R> {
  proved require not @is_in_chain()
  claim @binder == old @binder, @has_made(result, conjuncts)
  claim if are_plain(conjuncts) { result.question == question }

  var tests = Tests {}
  for done, conjunct in conjuncts {
    invariant if are_plain(conjuncts[..done]) {
      not @is_in_chain() and @counts_by(tests, conjuncts[..done])
    }

    spec (earlier, tested) = (self, tests)

    // allow(may-not-terminate): each call gets a part of the rule, or conjuncts made of its parts.
    expr = @compile(conjunct)
    spec added = expr
    tests.add(expr, @binder is not none)
    proof testing_one_more(earlier, self, tested, tests, conjuncts, done, added)
  }

  Plan {
    collection: @binder?.collection,
    columns: @columns,
    filters: tests.filters,
    joins: tests.joins,
    conditions: tests.conditions,
    question: if @is_in_chain() { :nothing } else { question },
    subjects: @subjects,
    inner: @inner,
  }
}

fn Scope.is_in_chain(self) -> Bool {
  @subjects is not none or @inner.any(plan => plan.question is :nothing)
}

fn Scope.compile_all(edit self, conjuncts: [Node<R>]) -> Expr {
  claim @grew_from(old self)
  claim if are_plain(conjuncts) {
    @kept_its_place(old self) and every at: Setting<R> {
      if @describes(at) { at.gives(result, :flag(at.world.all_hold(conjuncts))) }
    }
  }

  var parts = List<Expr>()
  for done, conjunct in conjuncts {
    invariant @grew_from(old self), parts.size == done

    parts.push(@compile(conjunct))
  }

  :conjunction(parts)
}

fn Scope.compile(edit self, node: Node<R>) -> Expr {
  claim @grew_from(old self)
  claim if is_plain(node) { @has_compiled(node, result, old self) }
  claim if is_link(node) { @has_linked(node, result, old self) }

  match node {
    :constant(value) => :constant(value)
    :field(variable, field) => :operand(@operand(variable, field))
    :negation(inner) => :negation(@compile(inner))
    :conjunction(_) => @compile_all(node.conjuncts(true))
    :implication(..) | :for_all(..) => :negation(@compile_all(node.conjuncts(false)))
    :count(binder, body) => @ask(binder, body, :how_many)
    :equal(a, b) => @compile_equal(a, b)
    :less(a, b) => @compile_less(a, b)
    :call(function, a, b) => @compile_binary(:call(function), a, b)
    :subject(chain) => {
      @name_subjects(chain)
      :constant(true.to_value())
    }
  }
}

fn Scope.compile_equal(edit self, a: Node<R>, b: Node<R>) -> Expr {
  claim @grew_from(old self), @has_applied(:equal, a, b, result, old self)

  if a is :count(binder, body) and b is :constant(:number(n)) {
    return @ask(binder, body, :exactly(n))
  }

  if a is :constant(:number(n)) and b is :count(binder, body) {
    return @ask(binder, body, :exactly(n))
  }

  @compile_binary(:equal, a, b)
}

fn Scope.compile_less(edit self, a: Node<R>, b: Node<R>) -> Expr {
  claim @grew_from(old self), @has_applied(:less, a, b, result, old self)
  claim if is_link(:less(a, b)) { @has_linked(:less(a, b), result, old self) }

  if a is :count(binder, body) and b is :constant(:number(n)) {
    return @ask(binder, body, :fewer_than(n))
  }

  if a is :constant(:number(n)) and b is :count(binder, body) {
    return @ask(binder, body, :more_than(n))
  }

  @compile_binary(:less, a, b)
}

fn Scope.compile_binary(edit self, operator: Operator, a: Node<R>, b: Node<R>) -> Expr {
  claim @grew_from(old self), @has_applied(operator, a, b, result, old self)

  :binary(operator, @compile(a), @compile(b))
}

fn Scope.name_subjects(edit self, chain: [Binder]) {
  claim @grew_from(old self)
  claim every at: Setting<R> {
    if @describes(at) {
      at.names_the_suspects(@subjects)
        == (chain.size == at.world.suspects.size and at.world.has_chosen_suspects(chain))
    }
  }

  ids = @operands(chain.map(binder => (binder.variable, Field<R>.id)))
  @subjects =
    List.filled_by(chain.size, i => Subject { collection: chain[i].collection, id: ids[i] })
}

fn Scope.ask(edit self, binder: Binder, body: Node<R>, question: Question) -> Expr {
  claim @grew_from(old self), @subjects == old @subjects
  claim if is_plain(body) and question is not :nothing {
    @kept_its_place(old self) and every at: Setting<R> {
      if @describes(at) {
        at.gives(result, question.answer(at.world.count(binder, body, at.world.store.targets())))
      }
    }
  }

  claim if body is :conjunction(parts) and is_chain(parts) {
    every at: Setting<R> {
      if @describes(at) {
        at.leads(result) == (at.world.count(binder, body, at.world.store.targets()) > 0)
      }
    }
  }

  var scope = Scope<R> { binder }
  conjuncts = body.conjuncts(true)
  plan = scope.plan(conjuncts, question)
  spec asked = plan
  operands = @operands(scope.arguments)
  position = @add_inner(plan)
  prove every at: Setting<R> {
    if @describes(at) {
      answers_for(asked, at.here.pick_all(operands), at.world, binder, body, conjuncts)
    }
  } by {
    asking(scope, asked, at.here.pick_all(operands), at.world, binder, body, conjuncts)
  }

  :ask(position, operands)
}

fn Scope.add_inner(edit self, take plan: Plan<R>) -> Int {
  claim @grew_from(old self), @subjects == old @subjects
  claim plan.question is :nothing or @kept_its_place(old self)
  claim every at: Setting<R> {
    if @describes(at) {
      0 <= result < at.here.plans.size
        and identical(at.here.plans[result], plan)
        and identical(at.here.store, at.world.store)
    }
  }

  @inner.push(plan)
  @inner.size - 1
}

fn Scope.operands(edit self, fields: [(Int, Field<R>)]) -> List<Operand> {
  claim @grew_from(old self), @kept_its_place(old self), result.size == fields.size
  claim every at: Setting<R> {
    if @describes(at) {
      every i in 0..fields.size {
        at.pick(result[i]) == at.world.read(fields[i].0, fields[i].1)
      }
    }
  }

  var operands = List<Operand>()
  for (variable, field) in fields { operands.push(@operand(variable, field)) }

  operands
}

// Only an id is shared by those who read it. Two of the app's functions may be `==` and yet give
// different values, if they hold Sets in different orders, or 0.0 and -0.0.
fn Scope.operand(edit self, variable: Int, field: Field<R>) -> Operand {
  claim @grew_from(old self), @kept_its_place(old self)
  claim every at: Setting<R> {
    if @describes(at) { at.pick(result) == at.world.read(variable, field) }
  }

  if @binder?.variable == variable {
    if field is :id and @columns.find(:id) is some(position) { return :column(position) }
    @columns.push(field)
    return :column(@columns.size - 1)
  }

  if field is :id and @arguments.find((variable, :id)) is some(position) {
    return :argument(position)
  }

  @arguments.push((variable, field))
  :argument(@arguments.size - 1)
}
