const basics = "zone east e1 e2\ncustomers acme\nset-size 2\nmax-overlap 1\n"

fn mistake_in(text: Str) -> Text {
  _ = parse(text) catch e {
    mistakes = match e {
      Invalid(mistake) => [mistake]
      RefusedStart(start) => start.mistakes
    }

    return mistakes.map(mistake => "{mistake.line else 0}: {mistake.message}").join("\n")
  }

  "no mistake"
}

test "reads a scenario, and puts its events in order" {
  scenario = parse("""
    zone east e1  # A comment.
    zone west w1

    customers acme
    set-size 3
    max-overlap 1
    loss 20%
    duplicates 5%
    delay 1ms 2s
    at 1m reconnect controller
    at 9s add zone east e2
    at 5s join globex
    at 5s cut globex
    """)
  expect scenario.fleet.zones == ["east", "west"] and scenario.fleet.customers == ["acme", "globex"]
  expect scenario.fleet.servers[2] == Machine { name: "e2", zone: ZoneId(0), pool: :ordinary }
  expect scenario.policy == Policy { set_size: 3, max_overlap: 1, max_per_zone: 2 }
  expect scenario.conditions
    == Conditions { loss: 20, duplicates: 5, min_delay: 1ms, max_delay: 2s }
  expect scenario.until == 2m
  expect scenario.events[2..] == [
    Event { at: 0s, action: :join(CustomerId(0)) },
    Event { at: 5s, action: :join(CustomerId(1)) },
    Event { at: 5s, action: :cut(:client(CustomerId(1))) },
    Event { at: 9s, action: :add(ServerId(2)) },
    Event { at: 1m, action: :reconnect(:controller) },
  ]
}

test "a later zone, or one for quarantine, doesn't tighten the default zone limit" {
  expect parse(basics + "at 1s add zone west w1").policy.max_per_zone == 2
  expect parse(basics + "quarantine west q1").policy.max_per_zone == 2
  expect parse(basics + "max-per-zone 1").policy.max_per_zone == 1
}

fn mistake_after_basics(lines: Str) -> Text { mistake_in(basics + lines) }

test mistake_after_basics {
  "zone west"                               => "5: can't understand `zone west`"
  "at 1s explode e1"                        => "5: can't understand the event `explode e1`"
  "customers e1"                            => "5: the name e1 is already taken"
  "customers controller"                    => "5: the name controller is already taken"
  "customers a\u{1b}b"                      => "5: a name can't have a control character"
  "set-size 2"                              => "5: set-size is set twice"
  "max-per-zone 0"                          => "5: expected a whole number of at least 1, but found 0"
  "max-per-zone 9000000000000000000"        => "5: 9000000000000000000 is too large"
  "loss 101%"                               => "5: expected a whole percentage from 0% to 100%, but found 101%"
  "delay 2s 1s"                             => "5: the shorter delay has to come first"
  "at -1s cut e1"                           => "5: expected a time such as 250ms, 10s or 2m, but found -1s"
  "at 1s retire acme"                       => "5: acme isn't a server"
  "at 1s write-off acme"                    => "5: acme isn't a server"
  "at 1s write-off controller"              => "5: controller isn't a server"
  "at 1s write-off e9"                      => "5: no earlier line declares e9"
  "at 1s write-off e1 e2"                   => "5: can't understand the event `write-off e1 e2`"
  "at 5s add zone w w1\nat 4s write-off w1" => "6: w1 doesn't arrive until 5s"
  "at 1s write-off e1\nat 1s write-off e1"  => "no mistake"
  "at 1s attack e1"                         => "5: e1 isn't a customer"
  "at 1s cut e9"                            => "5: no earlier line declares e9"
  "at 5s join globex\nat 4s cut globex"     => "6: globex doesn't arrive until 5s"
  "until 2s\nat 2s cut e1"                  => "no mistake"
  "until 1s\nat 2s cut e1"                  => "0: the event at 2s comes after until"
}

test mistake_in {
  ""                          => "0: set-size is missing"
  "set-size 2"                => "0: max-overlap is missing"
  "set-size 2\nmax-overlap 1" => "0: there has to be at least one zone line"
  "set-size 2\nmax-overlap 2" => "0: max-overlap has to be less than set-size, or one customer could take down another"
}

test "the defaults are the ones that README.md gives" {
  scenario = parse("zone a a1\nzone b b1\nzone c c1\nzone d d1\nset-size 4\nmax-overlap 1")
  expect scenario.policy.max_per_zone == 1 and scenario.until == 1m
  expect scenario.conditions
    == Conditions { loss: 0, duplicates: 0, min_delay: 5ms, max_delay: 50ms }
}

fn mistake_in_start(lines: Str) -> Text {
  mistake_in(basics + "zone west w1 w2\nquarantine west q1\ncustomers globex\n" + lines)
}

test mistake_in_start {
  "set acme e1 w1\nleaving acme e2 w2 q1"            => "no mistake"
  "at 0s join c\nat 0s add zone x x1\nset c e1 x1"   => "no mistake"
  "at 1s join c\nset c e1 w1"                        => "9: c doesn't arrive until 1s"
  "at 1s add zone x x1\nset acme e1 x1"              => "9: x1 doesn't arrive until 1s"
  "at 1s add zone x x1\nset acme e1 w1\nleaving acme x1" => "10: x1 doesn't arrive until 1s"
  "at 1s add zone x x1\ndead x1"                     => "9: x1 doesn't arrive until 1s"
  "dead acme"                                        => "8: acme isn't a server"
  "dead e1 e2"                                       => "8: can't understand `dead e1 e2`"
  "dead e1\ndead e1"                                 => "no mistake"
  "set e1 w1 e2"                                     => "8: e1 isn't a customer"
  "set acme e1 globex"                               => "8: globex isn't a server"
  "set acme e1 e1"                                   => "8: acme is given e1 twice"
  "set acme e1 w1\nleaving acme w1"                  => "9: acme is given w1 twice"
  "set acme e1 w1\nleaving acme w2 w2"               => "9: acme is given w2 twice"
  "set acme e1\nset acme e2 w2"                      => "9: acme already has a set line"
  "set acme e1 w1\nleaving acme e2\nleaving acme w2" => "10: acme already has a leaving line"
  "leaving acme e2\nset acme e1 w1"                  => "8: no earlier line gives acme a set"
  "set acme e1 w1\nleaving acme"                     => "9: can't understand `leaving acme`"
  "set acme"                                         => "8: acme's set breaks the set size of 2"
  "set acme e1 e2 w1"                                => "8: acme's set breaks the set size of 2; acme's set breaks the zone limit of 1"
  "set acme e1 q1"                                   => "8: acme's set mixes pools, with both ordinary and quarantine servers"
  "set acme e1 w1\nset globex e2 w2\nleaving globex q1\nleaving acme q1" => "11: acme takes a quarantine server that globex holds"
  "set acme e1\nleaving acme e2"                     => "8: acme's set breaks the set size of 2\n9: acme's set failed, so its leaving line does too"
}

test "the order of servers on a line makes no difference" {
  fleet = basics + "zone west w1 w2\n"
  expect parse(fleet + "set acme w1 e2\nleaving acme w2 e1").start.ledger
    == parse(fleet + "set acme e2 w1\nleaving acme e1 w2").start.ledger
}
