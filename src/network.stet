// A description that has been checked, kept as a numbered layout and the names of its parts.
//
// Its calls are in network/: `new` in building.stet, `report_stuck` and `keep_closed` in
// reports.stet, and `plan` in planning.stet.

import ./description { Customer, Description, Part, Valve, ValveState, covers }
import ./graph { Graph, Link }
import ./isolation { Backfeed, Cutoff, Joint, Layout, ValveSplit }
import ./legibility { first_hidden_char, is_legible }
import ./names { DuplicateName, Kind, Names, UnknownName, is_repeated }
import ./numbers { filters_agree, is_ascending, lists, picks }
import ./plan { Plan, Segment, Shutdown, Unstoppable }
import ./refusals { BadPart, NotClosed }

part network/building, network/naming, network/planning, network/reports
part proofs/network/agreement
part proofs/network/assurances
part proofs/network/backfeed
part proofs/network/dead_ends
part proofs/network/numbering
part proofs/network/outcome
part proofs/network/routes

pub type Network {
  // Only claims read these three, so they aren't stored.
  pub readonly record: ProofOnly<Description>,       // what it was built from
  pub readonly reported: ProofOnly<List<Text>>,      // each valve that's been reported stuck since
  pub readonly description: ProofOnly<Description>,  // the record, as the crew has amended it
  layout: Layout,
  places: Places,
  valves: Names,
  sources: Names,
  customers: Names,
  valve_on: List<Size?>,   // for each link
  link_of: List<Size>,     // for each valve
  overridden: List<Size>,  // the valves that were closed or locked when they were reported stuck
}
  // The numbered layout is always the described network.
  claim @places.are_from(@description)
  claim @valves.all == @description.names(:valve)
  claim @sources.all == @description.names(:source)
  claim @customers.all == @description.names(:customer)
  claim @layout.graph.place_count == @description.pipes.size + @description.junctions.size
  claim are_links_of(@description, @layout.graph.links)
  claim @link_of.size == @description.valves.size
  claim are_fitted(@description, @layout.joints, @valve_on, @link_of)
  claim are_sources_of(@description, @layout.sources)
  claim are_customers_of(@description, @layout.customers)
  claim are_overridden(@record, @reported, @description, @overridden)

  // However it was made, it has no pipe or valve whose name a crew can't read back.
  claim @description.has_legible_names()

// The pipes are the layout's first places, and the junctions follow them.
type Places { pipes: Names, junctions: Names }

fn Places.count(self) -> Size { @pipes.all.size + @junctions.all.size }
fn Places.pipe(self, name: Str) -> Size { @pipes.number_of(name) }
fn Places.junction(self, name: Str) -> Size { @pipes.all.size + @junctions.number_of(name) }

// The links go pipe by pipe, with one for each end.
fn ends_of(pipe: Size) -> List<Size> { [2 * pipe, 2 * pipe + 1] }
