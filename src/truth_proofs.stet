// Why it's enough to count the different orders that were rung. The orders of n bells can be
// numbered from 0 to n! - 1, so all of them were rung just if n! were.
part of truth

spec fn factorial(n: Int) -> Int {
  claim result >= 1

  if n <= 0 { 1 } else { n * factorial(n - 1) }
}

// The number's lowest digit, in the base of the count of bells, is where the last bell goes.
spec fn nth_order(bells: [Int], number: Int) -> [Int] {
  require number >= 0
  claim result.size == bells.size

  last = bells.last() else return []
  others = nth_order(bells[..bells.size - 1], number / bells.size)
  others[..number % bells.size] + [last] + others[number % bells.size..]
}

spec fn number_of(bells: [Int], order: [Int]) -> Int {
  claim result >= 0

  last = bells.last() else return 0
  place = order.find(last) else return 0
  place + bells.size * number_of(bells[..bells.size - 1], order.without(place))
}

proof fn each_number_has_an_order(bells: [Int], number: Int) {
  require bells.all_distinct(bell => bell) and 0 <= number < factorial(bells.size)
  claim is_permutation(nth_order(bells, number), bells)
  claim number_of(bells, nth_order(bells, number)) == number

  if bells.last() is some(last) {
    spec rest = bells[..bells.size - 1]
    spec place = number % bells.size
    spec others = nth_order(rest, number / bells.size)
    spec order = nth_order(bells, number)
    each_number_has_an_order(rest, number / bells.size)
    prove not others.has(last)
    prove order[place] == last and order.without(place) == others
  }
}

proof fn each_order_has_a_number(bells: [Int], order: [Int]) {
  require is_permutation(order, bells)
  claim number_of(bells, order) < factorial(bells.size)
  claim nth_order(bells, number_of(bells, order)) == order

  if bells.last() is some(last) {
    if order.find(last) is some(place) {
      spec rest = bells[..bells.size - 1]
      each_order_has_a_number(rest, order.without(place))
    }
  }
}

proof fn only_so_many_orders(rung: [[Int]], bells: [Int]) {
  require every bell in bells { bells.count_of(bell) == 1 }
  require rung.all_distinct(order => order) and every order in rung { is_permutation(order, bells) }
  claim (rung.size < factorial(bells.size)) == any order: Order {
    is_permutation(order.bells, bells) and not rung.has(order.bells)
  }

  is_distinct(bells)

  spec numbers = range_list(0, factorial(bells.size))
  spec orders = numbers.map(number => nth_order(bells, number))
  prove every number in 0..orders.size {
    is_permutation(orders[number], bells) and number_of(bells, orders[number]) == number
  } by {
    each_number_has_an_order(bells, number)
  }

  prove every order: Order {
    if is_permutation(order.bells, bells) { orders.has(order.bells) }
  } by {
    each_order_has_a_number(bells, order.bells)
    prove orders[number_of(bells, order.bells)] == order.bells
  }

  if orders.any(order => not rung.has(order)) {
    pigeonhole(rung, order => order, orders)
  } else {
    pigeonhole(orders, order => order, rung)
  }
}

proof fn orders_are_counted(touch: [List<Int>], moving: [Int], orders: [List<Int>]) {
  require every bell in moving {
    moving.count_of(bell) == 1 and every round in touch { round.count_of(bell) == 1 }
  }

  require orders == touch.map(round => round.filter(bell => moving.has(bell)))
  claim every order in orders { is_permutation(order, moving) }
  claim every order: Order {
    if is_permutation(order.bells, moving) {
      times_rung(touch, order) == orders.count_of(order.bells)
    }
  } by {
    prove every round in touch {
      round.filter(bell => order.bells.has(bell)) == round.filter(bell => moving.has(bell))
    } by {
      prove every bell in round { order.bells.has(bell) == moving.has(bell) }
    }

    counts_agree(touch, moving, order)
  }
}

proof fn counts_agree(touch: [List<Int>], moving: [Int], order: Order) {
  require every round in touch {
    round.filter(bell => order.bells.has(bell)) == round.filter(bell => moving.has(bell))
  }

  claim times_rung(touch, order)
    == touch.map(round => round.filter(bell => moving.has(bell))).count_of(order.bells)

  if not touch.is_empty() { counts_agree(touch[..touch.size - 1], moving, order) }
}

proof fn counts_decide(
  touch: [List<Int>],
  moving: [Int],
  orders: [List<Int>],
  counts: Map<List<Int>, Int>,
) {
  require every bell in moving {
    moving.count_of(bell) == 1 and every round in touch { round.count_of(bell) == 1 }
  }

  require orders == touch.map(round => round.filter(bell => moving.has(bell)))
  require every order in orders { counts.has(order) }
  require every order, count in counts { orders.has(order) and count == orders.count_of(order) }
  claim is_even(touch, moving)
    == if counts.size < factorial(moving.size) {
      every _, count in counts { count <= 1 }
    } else {
      every _, a in counts {
        every _, b in counts { a - b <= 1 }
      }
    }

  orders_are_counted(touch, moving, orders)
  only_so_many_orders(counts.keys(), moving)

  prove every order: Order {
    if is_permutation(order.bells, moving) and not counts.keys().has(order.bells) {
      times_rung(touch, order) == 0
    }
  }
}

proof fn each_is_once(score: Score, round: [Int]) {
  require score.rounds.has(round)
  claim every bell in score.rounds[0] { round.count_of(bell) == 1 }

  prove every bell in score.rounds[0] { round.count(each => each == bell) == 1 }
}

proof fn is_distinct(bells: [Int]) {
  require every bell in bells { bells.count_of(bell) == 1 }
  claim bells.all_distinct(bell => bell)

  prove every i in 0..bells.size {
    every j in 0..i { bells[i] != bells[j] }
  }
}
