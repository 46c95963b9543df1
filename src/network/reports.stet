// Takes in what the crew says about valves.
part of network

// Records that the crew found the named valve stuck open, for every later plan. The crew is
// believed even if the description says that the valve is closed or locked, and every later plan
// then lists it as overridden.
pub fn Network.report_stuck(edit self, valve: Str) fails UnknownName {
  // A report is taken for any valve that there is, and changes just that valve.
  claim succeeds == (old @description).valves.any(each => each.id == valve)
  claim if succeeds { @description == (old @description).with_stuck([valve]) }
  claim if succeeds {
    @record == old @record and @reported == old @reported + [valve]
  }

  claim if fails { identical(self, old self) }

  // Whatever the leak, its segment loses no pipe.
  claim every leak in @description.pipes {
    every pipe in @description.pipes {
      if (old @description).is_in_segment(leak.id, :pipe(pipe.id)) {
        @description.is_in_segment(leak.id, :pipe(pipe.id))
      }
    }
  } by {
    (old self).pipe_segments_agree()
    @pipe_segments_agree()
  }

  claim terminates
  claim never panics

  number = @valves.number_of(valve)
  link = @link_of[number]
  if @layout.joints[link] is :closed | :locked_closed { @overridden.push(number) }
  @layout.mark_stuck(link)
  @reported = proof_only(@reported + [valve])
  @description = proof_only(@description.with_stuck([valve]))
}

// Locks a closed valve, such as one that won't open, so that no later plan opens it.
pub fn Network.keep_closed(edit self, valve: Str) fails UnknownName | NotClosed {
  // A request is taken for any closed or locked valve, and changes just that valve.
  claim succeeds == (old @description).valves.any(
    each => each.id == valve and each.state is :closed | :locked_closed
  )
  claim if succeeds { @description == (old @description).with_locked([valve]) }
  claim @record == old @record and @reported == old @reported
  claim if fails { identical(self, old self) }

  claim terminates
  claim never panics

  link = @link_of[@valves.number_of(valve)]
  if @layout.joints[link] is not :closed | :locked_closed { fail NotClosed { valve } }
  @layout.mark_locked(link)
  @description = proof_only(@description.with_locked([valve]))
}
