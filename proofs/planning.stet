// Lemmas for the proof that a rule's plans find what the rule means.

part of plan

// One record being checked, as a plan sees it and as the rule does.
spec data Setting<R: Owned + Copy> { here: Scene<R>, world: World<R> }

spec fn Setting.pick(self, operand: Operand) -> Value {
  pick(operand, @here.arguments, @here.columns)
}

spec fn Setting.leads(self, expr: Expr) -> Bool { @here.leads_to(expr, @world.suspects) }

// Whether an expression has this value, and finds no violation on the way.
spec fn Setting.gives(self, expr: Expr, value: Value) -> Bool {
  @here.value(expr) == value and not @leads(expr)
}

spec fn Setting.names_the_suspects(self, subjects: List<Subject>?) -> Bool {
  named(subjects, @here.arguments, @here.columns) == @world.suspects
}

// Whether the setting's columns, arguments and plans begin with those that this scope has
// collected.
spec fn Scope.describes(self, at: Setting<R>) -> Bool {
  lays_out(@binder, @columns, @arguments, @inner, at)
}

spec fn lays_out<R: Owned + Copy>(
  binder: Binder?,
  columns: [Field<R>],
  arguments: [(Int, Field<R>)],
  inner: [Plan<R>],
  at: Setting<R>,
) -> Bool {
  opaque

  identical(at.here.store, at.world.store)
    and inner.size <= at.here.plans.size
    and (every i in 0..inner.size { identical(at.here.plans[i], inner[i]) })
    and (every i in 0..columns.size {
      at.pick(:column(i)) == at.world.read(binder?.variable else 0, columns[i])
    })
    and every i in 0..arguments.size {
      at.pick(:argument(i)) == at.world.read(arguments[i].0, arguments[i].1)
    }
}

spec fn Scope.grew_from(self, earlier: Scope<R>) -> Bool {
  @binder == earlier.binder and every at: Setting<R> {
    if @describes(at) { earlier.describes(at) }
  }
}

// Whether it's no more a part of the chain of for-alls than it was.
spec fn Scope.kept_its_place(self, earlier: Scope<R>) -> Bool {
  @subjects == earlier.subjects and @is_in_chain() == earlier.is_in_chain()
}

spec fn Scope.has_compiled(self, node: Node<R>, expr: Expr, earlier: Scope<R>) -> Bool {
  @kept_its_place(earlier) and every at: Setting<R> {
    if @describes(at) { at.gives(expr, at.world.value(node)) }
  }
}

spec fn Scope.has_applied(
  self,
  operator: Operator,
  a: Node<R>,
  b: Node<R>,
  expr: Expr,
  earlier: Scope<R>,
) -> Bool {
  if not is_plain(a) or not is_plain(b) { return true }
  @kept_its_place(earlier) and every at: Setting<R> {
    if @describes(at) {
      at.gives(expr, operator.outcome(at.world.value(a), at.world.value(b)))
    }
  }
}

// Whether the suspects are reported, here or by the plan that's asked, exactly if the link holds.
spec fn Scope.has_linked(self, link: Node<R>, expr: Expr, earlier: Scope<R>) -> Bool {
  earlier.subjects is not none or every at: Setting<R> {
    if @describes(at) {
      at.world.holds(link)
        == (at.leads(expr)
          or (at.here.value(expr) == :flag(true) and at.names_the_suspects(@subjects)))
    }
  }
}

spec fn reads_only_columns(expr: Expr) -> Bool {
  match expr {
    :constant(_) | :operand(:column(_)) => true
    :operand(:argument(_)) | :ask(..) => false
    :negation(part) => reads_only_columns(part)
    :conjunction(parts) => every part in parts { reads_only_columns(part) }
    :binary(_, a, b) => reads_only_columns(a) and reads_only_columns(b)
  }
}

proof fn filtering_locally<R: Owned + Copy>(at: Setting<R>, expr: Expr) {
  require reads_only_columns(expr)
  decreases size(expr)
  claim at.gives(expr, filtering<R>(at.here.columns).value(expr))

  match expr {
    :negation(part) => filtering_locally(at, part)
    :conjunction(parts) => prove every part in parts {
      at.gives(part, filtering<R>(at.here.columns).value(part))
    } by {
      filtering_locally(at, part)
    }
    :binary(_, a, b) => {
      filtering_locally(at, a)
      filtering_locally(at, b)
    }
    else => {}
  }
}

// Whether the record gets as far as the conditions.
spec fn Tests.admit<R: Owned + Copy>(self, at: Setting<R>) -> Bool {
  filtering<R>(at.here.columns).all_hold(@filters) and every join in @joins {
    at.pick(:column(join.column)) == at.pick(:argument(join.argument))
  }
}

spec fn Tests.pass<R: Owned + Copy>(self, at: Setting<R>) -> Bool {
  opaque

  @admit(at) and at.here.all_hold(@conditions)
}

spec fn Tests.lead<R: Owned + Copy>(self, at: Setting<R>) -> Bool {
  opaque

  @admit(at) and at.here.any_leads_to(@conditions, at.world.suspects)
}

// Whether one expression has been added, as a join, a filter or the last condition.
spec fn Tests.are_extended(self, earlier: Tests, expr: Expr) -> Bool {
  (expr.as_join() is some(join)
      and @joins == earlier.joins + [join]
      and identical(@filters, earlier.filters)
      and identical(@conditions, earlier.conditions))
    or (reads_only_columns(expr)
      and identical(@filters, earlier.filters + [expr])
      and @joins == earlier.joins
      and identical(@conditions, earlier.conditions))
    or (identical(@conditions, earlier.conditions + [expr])
      and @joins == earlier.joins
      and identical(@filters, earlier.filters))
}

proof fn extending<R: Owned + Copy>(earlier: Tests, tests: Tests, expr: Expr, at: Setting<R>) {
  require tests.are_extended(earlier, expr), not earlier.lead(at)
  claim tests.pass(at) == (earlier.pass(at) and at.here.value(expr) == :flag(true))
  claim tests.lead(at) == (earlier.pass(at) and at.leads(expr))

  if tests.conditions.size > earlier.conditions.size {} else if tests.filters.size
      > earlier.filters.size {
    filtering_locally(at, expr)
  } else if expr.as_join() is some(join) {}
}

// Whether the tests pass exactly when the conjuncts hold.
spec fn Scope.counts_by(self, tests: Tests, conjuncts: [Node<R>]) -> Bool {
  every at: Setting<R> {
    if @describes(at) {
      tests.pass(at) == at.world.all_hold(conjuncts) and not tests.lead(at)
    }
  }
}

// Whether the tests report the suspects exactly when the conjuncts hold.
spec fn Scope.finds_by(self, tests: Tests, conjuncts: [Node<R>]) -> Bool {
  every at: Setting<R> {
    if @describes(at) {
      at.world.all_hold(conjuncts)
        == (tests.lead(at) or (tests.pass(at) and at.names_the_suspects(@subjects)))
    }
  }
}

proof fn testing_one_more<R: Owned + Copy>(
  earlier: Scope<R>,
  scope: Scope<R>,
  tested: Tests,
  tests: Tests,
  conjuncts: [Node<R>],
  done: Int,
  expr: Expr,
) {
  require 0 <= done < conjuncts.size, scope.grew_from(earlier), tests.are_extended(tested, expr)

  spec is_ready = earlier.subjects is none and earlier.counts_by(tested, conjuncts[..done])
  claim if is_ready and scope.has_compiled(conjuncts[done], expr, earlier) {
    scope.counts_by(tests, conjuncts[..done + 1])
  } by {
    prove every at: Setting<R> {
      if scope.describes(at) {
        tests.pass(at) == at.world.all_hold(conjuncts[..done + 1]) and not tests.lead(at)
      }
    } by {
      extending(tested, tests, expr, at)
    }
  }

  claim if is_ready and scope.has_linked(conjuncts[done], expr, earlier) {
    scope.finds_by(tests, conjuncts[..done + 1])
  }
}

spec fn tests_of<R: Owned + Copy>(plan: Plan<R>) -> Tests {
  Tests { filters: plan.filters, joins: plan.joins, conditions: plan.conditions }
}

// Whether the plan is this scope's, and counts or reports as the conjuncts say.
spec fn Scope.has_made(self, plan: Plan<R>, conjuncts: [Node<R>]) -> Bool {
  plan.collection == @binder?.collection
    and identical(plan.columns, @columns)
    and identical(plan.inner, @inner)
    and plan.subjects == @subjects
    and (@binder is not none or plan.filters.is_empty())
    and (not are_plain(conjuncts) or (@subjects is none and @counts_by(tests_of(plan), conjuncts)))
    and (not is_chain(conjuncts) or @finds_by(tests_of(plan), conjuncts))
}

// The plan's own way to say `admit`, `pass` and `lead`.
proof fn admitting<R: Owned + Copy>(
  plan: Plan<R>,
  world: World<R>,
  arguments: [Value],
  columns: [Value],
) {
  spec at = Setting { here: scene(plan, world.store, arguments, columns), world }
  spec is_admitted = filtering<R>(columns).all_hold(plan.filters)
    and row_key(plan, columns) == tally_key(plan, arguments)
  claim tests_of(plan).pass(at) == (is_admitted and at.here.all_hold(plan.conditions))
  claim (is_admitted and finds_at(plan, world.store, arguments, columns, world.suspects))
    == (tests_of(plan).lead(at)
      or (tests_of(plan).pass(at) and at.names_the_suspects(plan.subjects)))
}

// Whether a plan that's asked about these arguments answers for the quantifier.
spec fn answers_for<R: Owned + Copy>(
  plan: Plan<R>,
  arguments: [Value],
  world: World<R>,
  binder: Binder,
  body: Node<R>,
  conjuncts: [Node<R>],
) -> Bool {
  count = world.count(binder, body, world.store.targets())
  is_found = finds(plan, world.store, arguments, world.suspects)
  (not are_plain(conjuncts)
      or (answer(plan, world.store, arguments) == plan.question.answer(count) and not is_found))
    and (not is_chain(conjuncts) or is_found == (count > 0))
}

spec fn Scope.is_given(self, arguments: [Value], world: World<R>) -> Bool {
  arguments.size == @arguments.size and every i in 0..arguments.size {
    arguments[i] == world.read(@arguments[i].0, @arguments[i].1)
  }
}

spec fn finds_with<R: Owned + Copy>(
  plan: Plan<R>,
  arguments: [Value],
  world: World<R>,
  target: RecordId,
) -> Bool {
  row(plan, world.store, target) is some(columns)
    and row_key(plan, columns) == tally_key(plan, arguments)
    and finds_at(plan, world.store, arguments, columns, world.suspects)
}

spec fn checks_as_meant<R: Owned + Copy>(
  plan: Plan<R>,
  arguments: [Value],
  world: World<R>,
  binder: Binder,
  conjuncts: [Node<R>],
  target: RecordId,
) -> Bool {
  meets = world.ranges_over(binder, target) and world.choosing(binder, target).all_hold(conjuncts)
  (not are_plain(conjuncts)
      or (counts(plan, world.store, arguments, target) == meets
        and not finds_with(plan, arguments, world, target)))
    and (not is_chain(conjuncts) or finds_with(plan, arguments, world, target) == meets)
}

proof fn checking<R: Owned + Copy>(
  scope: Scope<R>,
  plan: Plan<R>,
  arguments: [Value],
  world: World<R>,
  binder: Binder,
  conjuncts: [Node<R>],
  target: RecordId,
) {
  require scope.binder == binder, scope.has_made(plan, conjuncts), scope.is_given(arguments, world)
  claim checks_as_meant(plan, arguments, world, binder, conjuncts, target)

  if target.collection == binder.collection and world.store.get(target) is some(record) {
    inside = world.choosing(binder, target)
    columns = plan.columns.map(field => field.value_in(target, record))
    at = Setting { here: scene(plan, inside.store, arguments, columns), world: inside }

    prove scope.describes(at)

    // What the scope's tests say of this record is then what the plan's say of its row.
    admitting(plan, inside, arguments, columns)
  }
}

proof fn asking<R: Owned + Copy>(
  scope: Scope<R>,
  plan: Plan<R>,
  arguments: [Value],
  world: World<R>,
  binder: Binder,
  body: Node<R>,
  conjuncts: [Node<R>],
) {
  require scope.binder == binder, scope.has_made(plan, conjuncts), scope.is_given(arguments, world)
  require every inside: World<R> { inside.all_hold(conjuncts) == inside.holds(body) }
  claim answers_for(plan, arguments, world, binder, body, conjuncts)

  targets = world.store.targets()
  prove every target in targets {
    checks_as_meant(plan, arguments, world, binder, conjuncts, target)
  } by {
    checking(scope, plan, arguments, world, binder, conjuncts, target)
  }

  counting_some(world, binder, body, targets)
}

spec fn outermost<R: Owned + Copy>(store: Store<R>, records: [RecordId]) -> World<R> {
  World { store, chosen: SpecMap(), suspects: records }
}

// Whether a plan finds exactly the records for which the clause is false.
spec fn finds_exceptions<R: Owned + Copy>(plan: Plan<R>, clause: Node<R>) -> Bool {
  opaque

  every store: Store<R> {
    every records: List<RecordId> {
      finds(plan, store, [], records) == not outermost(store, records).holds(clause)
    }
  }
}

proof fn starting<R: Owned + Copy>(
  scope: Scope<R>,
  plan: Plan<R>,
  conjuncts: [Node<R>],
  clause: Node<R>,
) {
  require scope.binder is none, scope.has_made(plan, conjuncts), is_chain(conjuncts)
  require every world: World<R> { world.all_hold(conjuncts) == not world.holds(clause) }
  claim finds_exceptions(plan, clause)

  prove every store: Store<R> {
    every records: List<RecordId> {
      finds(plan, store, [], records) == outermost(store, records).all_hold(conjuncts)
    }
  } by {
    world = outermost(store, records)
    prove scope.describes(Setting { here: scene(plan, store, [], []), world })
  }
}
