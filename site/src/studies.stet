// Further searches that run in the background once a tip fits, to put a price on things.
import worker
import ./costs { Costs, costs_of }
import ./layout { Layout }
import ./studio

var costed: (Layout, Costs)? = none

// These may be for an earlier layout. Showing them dimmed is calmer than emptying the list.
pub live latest_costs = @costed.map(it => it.1)
pub live are_costs_current = @costed is some((counted, _)) and studio.accepted == counted

task count_costs {
  restart on studio.accepted

  tip = studio.accepted else return
  counted = await worker.run(() => costs_of(tip)) else costs_of(tip)
  @costed = (tip, counted)
}
