// Upgrades of 50 machines and 600 copies. `stet profile` of this file times each panel's opening.
import test_tabs { css }
import ./cluster { Cluster, Count, Replica }
import ./resources { Amount }
import ./support/clicking { choose, choose_round }
import ./support/fixtures { cluster_of, machine, service }
import ./support/opening { open_upgrade }
import ./support/reading { copies_on, panel_title }

with test_tabs

// Each machine runs 12 copies, which take 24 GiB.
fn even_fleet(memory: Amount, service_count: Int = 12) -> Cluster {
  copies = Count(600 / service_count)
  services = List.filled_by(service_count, i => service("service-{i}", 2, 0.5, copies: copies))
  var fleet = cluster_of(services, List.filled_by(50, i => machine("node-{i}", memory, 8)))
  for i in 0..600 {
    replica = Replica { service: "service-{i % service_count}", number: i / service_count + 1 }
    fleet.machines[i / 12].replicas.push(replica)
  }

  fleet
}

test "a large fleet with room to spare has a round for every machine" {
  set_time_limit(120s)
  tab = open_upgrade(even_fleet(32))
  expect panel_title(tab) == "Rounds found for 50 of 50 waiting machines"
}

test "a large fleet that's full has to compare the pauses of every machine in every round" {
  set_time_limit(120s)
  tab = open_upgrade(even_fleet(24, service_count: 600), may_pause: true)
  expect panel_title(tab) == "Rounds found for 50 of 50 waiting machines"
}

test "a large fleet that can't pause is planned again for each suggestion" {
  set_time_limit(120s)
  tab = open_upgrade(even_fleet(24))
  expect panel_title(tab) == "Rounds found for 0 of 50 waiting machines"
  expect tab.count(css(".remedy")) == 2
}

test "a large fleet's largest machines get stuck on their last copies, in every round" {
  set_time_limit(120s)
  services = [
    service("web", 2, 0.1, copies: 500),
    service("job", 2, 0.1, copies: 50),
    service("db", 1, 20, copies: 5, minimum: 5),
    service("log", 1, 0.1, copies: 45),
  ]
  var fleet = cluster_of(services, List.filled_by(50, i => machine("node-{i}", 200, 16)))
  for i in 0..500 {
    fleet.machines[i % 5].replicas.push(Replica { service: "web", number: i + 1 })
  }

  for i in 0..50 {
    edit host = fleet.machines[i]
    host.replicas.push(Replica { service: "job", number: i + 1 })
    if i < 5 {
      host.capacity = machine("", 203, 32).capacity
      host.replicas.push(Replica { service: "db", number: i + 1 })
    } else {
      host.replicas.push(Replica { service: "log", number: i - 4 })
    }
  }

  tab = open_upgrade(fleet)
  expect panel_title(tab) == "Rounds found for 45 of 50 waiting machines"
}

test "a large fleet's copies all end up on one machine" {
  set_time_limit(120s)
  var fleet = even_fleet(2000)
  for edit host in fleet.machines { host.capacity.processors = 400 }
  expect panel_title(open_upgrade(fleet)) == "Rounds found for 50 of 50 waiting machines"
}

test "a large fleet's rounds are rehearsed and recorded, and it's edited with the panel shut" {
  set_time_limit(120s)
  tab = open_upgrade(even_fleet(32))
  choose_round(tab, "Round 50: node-49")
  expect copies_on(tab, "node-49").is_empty()
  tab.click("Record node-0 as done")
  expect panel_title(tab) == "Rounds found for 49 of 49 waiting machines"
  tab.click("Close the plan")
  choose(tab, "node-1", "Mark as upgraded")
  expect tab.count(css(".machine .badge")) == 2
}

test "a large fleet runs ticked services on every machine" {
  set_time_limit(120s)
  var fleet = even_fleet(32)
  for i in 0..each(1, 12) { fleet.services["service-{i}"].stops_with_machine = true }
  expect panel_title(open_upgrade(fleet)) == "Rounds found for 50 of 50 waiting machines"
}

test "half of a large fleet has nothing to move, but can't spare its last copies" {
  set_time_limit(120s)
  var fleet = even_fleet(32, service_count: 600)
  for _, edit agent in fleet.services { agent.stops_with_machine = true }
  for host in fleet.machines[..25] {
    edit last = fleet.services[host.replicas[0].service]
    last.needs.memory = 1
    last.minimum = 1
  }

  expect panel_title(open_upgrade(fleet)) == "Rounds found for 25 of 50 waiting machines"
}
