# coast
Battery-powered controllers on a shared link can't afford to report at a fixed fast rate. This package tells each feedback loop how long it may *coast*, or hold its last command without reporting, and shares the link among the loops.

Time on the link is counted in *slots*, and in each slot at most one loop has a *turn*. You give each loop a small linear model, a feedback gain and a tolerance for its error. In its turn, you pass in its measurement, and get back a command to hold and a slot for its next turn. The package predicts how long the error will stay within tolerance, from a bound on the disturbance that it learns as it goes. It reports any loop that it can't fit in by then as *at risk*.

The package reads no clock and sends nothing, so your program does both. Before you rely on it, read [its known limits](#known-limits), [what's proved](#whats-proved) and [what's only tested](#whats-only-tested).

## Using it
Add this folder to your program with `stet add DIR control/coast`, where DIR is its path. Then put this in your src/main.stet, and run it with `stet run`. It shares a link between two tanks, and takes four turns.

```stet
import control/coast { Link, Loop }

fn main() {
  // In each slot, the level's error x becomes x + 0.01 u, plus a disturbance. The command u is -x.
  tank = Loop {
    a: [[1.0]],
    b: [[0.01]],
    gain: [[1.0]],
    tolerance: [1.0],
    disturbance: [0.004],
    max_sleep: 200,
  }

  var link = Link([tank, tank])
  for level in [0.5, 0.0, 0.1, 1.2] {
    turn = link.next_turn()  // A real program waits for turn.slot, and hears from loop turn.id.
    reply = link.update(turn.id, turn.slot, [level])
    Console.print("slot {turn.slot}: tank {turn.id} holds {reply.command} until {reply.next.slot}")
    if reply.next.status is :at_risk(why) { Console.print("  at risk: {why}") }
  }
}
```
```text
slot 1: tank 0 holds [-0.5] until 167
slot 2: tank 1 holds [0] until 202
slot 167: tank 0 holds [-0.1] until 344
slot 202: tank 1 holds [-1.2] until 203
  at risk: out_of_tolerance
```

In the last turn, the tank's level of 1.2 is already outside its tolerance of 1. So it's reported as at risk, and gets the very next slot.

| Call | What it does |
|-|-|
| `Link(loops)` | Checks the loops and books their first turns, from slot 1. A loop's id is its place in the list. |
| `next_turn()` | Returns the earliest booking: an id, a slot, a deadline and a status. |
| `update(id, slot, state)` | Takes that turn's measurement. Returns the command, whether it was cut, the next booking and the surprise. |
| `miss(id, slot)` | Ends a turn that brought no usable measurement, and books a retry. A loop that stays silent is retried less and less often. |
| `booking(id)`, `at_risk()` | Return one loop's booking, or all those that are later than their deadlines. |
| `disturbance_bound(id)`, `load(id)` | Return the bound, or the steady load, that has been learned for each state. |

End every turn, in order, with `update` or `miss`. A controller that gets no reply should hold its command and keep listening, since it doesn't yet know its next slot. Send it the reply again, because the deadline counts on the new command. [model.stet](model.stet) describes a Loop's fields, and [coast.stet](coast.stet) describes the replies and failures.

For a larger example, run `stet run demo/main.stet` in this folder. It takes a pendulum, a cart, a tank and an oven through a storm, on 357 of the link's 6,000 slots. The storm is stronger than they declared, and takes the cart to the edge of its tolerance, where it's reported as at risk. The others stay inside.

## How it decides
- **The model** is for one slot, with each state measured from its set point. A state is *free* if its tolerance is infinite. If your model is `dx/dt = F x + G u` and a slot lasts a short time h, use `a = I + h F` and `b = h G`. A command takes effect in its measurement's slot, and can be any size unless the loop has `limits`.
- **The surprise** is how far a measurement is from its forecast, as a steady disturbance per slot on each state.
- **The bound** on the disturbance starts as the loop's declared `disturbance`. After each surprise, it's the largest of twice the surprise, 95% of the old bound and zero. You can change those three by `headroom`, `memory` and `least_disturbance`.
- **The deadline** is the last slot up to which the worst disturbance within the bound, on top of any learned load, leaves every state within tolerance. It's never more than `max_sleep` away, or than the loop's `horizon`, which is a million slots unless you change it.
- **The booking** is the latest open slot by the deadline, or by an earlier slot if the loop has to [wake early](#waking-early). If there's none, the loop gets the earliest open slot, and is at risk if that's after its deadline.
- **Maximums** are always kept. If any `max_sleep` is less than the number of loops, some slots are kept free for that, and so aren't open to other loops. Otherwise every unbooked slot is open. `Link` accepts loops if every `max_sleep` is at least their number, or if the sum of `1 / max_sleep` is at most a half. It accepts many other sets too, and refuses the rest as `too_crowded`.

### Waking early
A cart that coasts right up to its tolerance at speed will cross it, whatever it's told there. So a loop aims to wake while its feedback could still stop it. That's judged by the states that the feedback brings to rest, and only by what pushes within the bound could really do.

A steady push may also go on after the loop wakes, so it wakes while its feedback could hold it against that. This covers a push that's within both its bound and its declared `disturbance`, and that its feedback could hold from rest. If it couldn't hold all of the declared one, it rides out 90% of the strongest push that it could.

If the loop has `limits`, it's the limited feedback that has to be able to stop it. Sitting at a limit is no reason to wake, and nor is a drift that the actuator could never hold. An unstable loop wakes sooner, while it would be short of its point of no return even with twice the disturbance.

## When a loop stops answering
A lost packet or two gets a prompt retry, but a dead controller mustn't keep the gateway's radio busy. So every loop backs off. A miss is *overdue* if it's in the slot of the loop's deadline or later, or if the loop has never been measured. The link counts each loop's overdue misses since its last accepted measurement.

| Miss | Its retry |
|-|-|
| One that isn't overdue, which isn't counted | The earliest open slot |
| The first three that are | The earliest open slot |
| The fourth, fifth, sixth and so on | Aims for 2, 4, 8 and so on slots after the miss, up to the lesser of `max_sleep` and `horizon` |

A retry gets the latest open slot by the one it aims for, or the earliest open slot if there's none. So if the tank above is alone and never answers, its turns are slots 1, 2, 3, 4, 6, 10, 18, 34, 66, 130 and 258, and then every 200th. Its deadline doesn't move, and it's reported as at risk for a missed turn all the while. Any accepted measurement starts the count afresh, even one that's outside tolerance.

## Limiting commands and learning a load
A loop has two optional settings for these, which work alone or together.
- **`limits`** has a range for each command. Leave out `least` or `greatest` for a side that's unlimited. The range needn't include zero. Each command is cut to its range, `reply.is_cut` says whether any was, and the forecast uses the command as it was sent.
- **`learning_time`**, or T, has the loop learn a steady load on each state. The forecast adds the load in every slot, so the bound covers only the disturbance around it. The command gains an offset that cancels it, before the cut.

```stet
import control/coast { Limit, Link, Loop }

fn main() {
  tank = Loop {
    a: [[1.0]],
    b: [[0.01]],
    gain: [[1.0]],
    tolerance: [1.0],
    disturbance: [0.004],
    max_sleep: 200,
    limits: [Limit { least: -0.7, greatest: 0.7 }],
    learning_time: 200,
  }

  var link = Link([tank]), level = 0.0
  for _ in 0..7 {
    slot = link.next_turn().slot
    reply = link.update(0, slot, [level])
    (command, load) = (reply.command[0], link.load(0)[0])
    note = if reply.is_cut { " (cut)" } else { "" }
    Console.print("slot {slot}: load {load.to_fixed(4)}, command {command.to_fixed(2)}{note}")

    // The real tank gains 0.003 in every slot, which the link hasn't been told.
    level += (0.003 + 0.01 * command) * F64(reply.next.slot - slot)
  }
}
```
```text
slot 1: load 0.0000, command 0.00
slot 201: load 0.0015, command -0.70 (cut)
slot 340: load 0.0021, command -0.26
slot 510: load 0.0025, command -0.37
slot 679: load 0.0027, command -0.27
slot 873: load 0.0029, command -0.34
slot 1067: load 0.0029, command -0.27
```

Learning can save most of a loop's turns. Take this tank without its limits, under a steady 0.012 a slot with random pushes of up to 0.004. If it doesn't learn, it takes 19,801 of 20,000 slots, and is almost always outside its tolerance. With T = 200 it's held at its set point from slot 2,000 on, at about one turn in 200 slots.

**Choosing T.** A measurement k slots after the last one moves the load by its surprise times k / (k + T). So the load is an average over about the last T slots, or the last sleep if that's longer, and a new one usually takes a few times that to learn. Start with T near the loop's usual sleep, which closes half of the gap at each turn. Raise it if noise makes the load wander. Lower it if the load changes faster than it's learned.

**The offset** is the one with which unlimited feedback in every slot would rest nearest the set point, by the sum of squares of each state's error over its tolerance. Free states don't count, and a tie goes to the offset with the least sum of squares.

## Known limits
These are the known ways in which the package can let a loop down, or take more turns than you'd expect.

### Disturbances and gains
- **A bound only knows the past.** A sudden larger push can take a sleeping loop out of tolerance before anyone sees it. Set `least_disturbance` to the size of such a push if you have to ride it out.
- **A bound can fade to zero.** Rounding alone can then take an unstable loop out of tolerance before its deadline, so give such a loop a `least_disturbance`.
- **A high gain costs turns,** because the held command overshoots sooner. Started at 0.5 with nothing pushing it, the first example's tank takes 101 of 20,000 slots with a gain of 1, and 2,000 with a gain of 20.

### A busy link
- **It can book a loop too late to stop it, and still mark it on time.** The status goes only by the deadline. A pendulum that wants to wake in slot 20 and has a deadline of 69 is booked for 42, on time, if 40 other loops have the slots before that.
- **It can book a loop past its `horizon`.** That's after its deadline, so it's reported as at risk.

### Waking too late or too often
- **Waking early goes by a sample of times,** so it can miss the top of a swing. With limits it samples slots, states and steady pushes too, and can miss a runaway. About one random loop of up to four states in 1,000 wakes too late for some steady push that it should hold.
- **Not every steady push is ridden out.** If a loop can't hold all of its declared disturbance, it may wake too late for a push in the last tenth of what it could hold. If several states are pushed, those pushes are scaled down together, so one that it could hold by itself may not be covered.
- **A loop that can only just hold its declared disturbance** may take nearly every slot while its bound is that high.
- **A push that reverses during a sleep** can take a cart with weak brakes 8% past its tolerance after it wakes.
- **A loop isn't woken early for a state that an undamped wave feeds into,** since feedback never brings that state to rest.
- **A model of past readings doesn't always sleep as its other forms do.** That's a model whose states are its last few outputs. Five lags of 0.9 can take over ten times the turns in that form. Four lags of 0.99 aren't woken early when they should be, and some such models are refused a T.

### Silent loops
- **A controller that comes back isn't heard until its next retry.** That can be about as long again as it has been overdue, and it gets no new command meanwhile. Lower its `max_sleep` if that's too long.
- **A dead loop doesn't back off before its deadline.** If it was booked long before that, it takes every open slot until then.
- **A long silence can leave an unstable loop a huge bound** for thousands of turns.
- **Nothing is learned about the load from a long silence,** since the link can't know what a silent machine did. A measurement that comes after four or more overdue misses leaves the load as it was, and its command and deadline use that load. Its surprise and bound are as usual, and the next measurement learns again. So a load that really changed meanwhile is learned a turn later.

### Loads
- **Some loops are refused a T.** The feedback has to settle every state at zero when there's no load, and free states count. So `Link` refuses a T for a tank with no gain, for a cart whose feedback only slows it, and for a model with a wheel that spins on or a load of its own as a state.
- **Some loops never learn their load, whatever T is,** and have over ten times the error for trying. Nothing reports this. The learned load can also swing without end if many states are closely coupled, or if a spring sleeps for nearly half its period. A larger T cures some such loops, but not all.
- **A loop that sleeps through over half of its own swing learns poorly.** A spring that's pushed one way is on its way back by then, so the measurement says little about the load, and can point the wrong way. Keep `max_sleep` well under half of the period.
- **A load that starts or stops suddenly is a surprise like any other.** The loop sleeps on, holding a command that's meant for the old load, and may leave its tolerance before anyone sees it. Set `least_disturbance` to the size of such a change if you have to ride it out.
- **One wild reading is learned as a load,** since a glitch can't be told from a true push. If the second example's tank has no limits, is at rest and misreads 50, it's then driven to 6.1. So when a reading isn't believable, end the turn with `miss`.
- **Not every load can be cancelled.** The offset only comes as near as it can. It also takes no account of the limits, so one pump doesn't get a larger offset because another is cut.
- **A load that's too great for the actuator** takes the loop out of tolerance, and that's reported. It's still learned at its true size, and nothing else builds up meanwhile.

## What it costs
A call's work grows with the slots that it predicts, so the lesser of `max_sleep` and `horizon` is also its limit. A silence doesn't add to that, since each miss does its own share, which is the sleep or the wait before it.

These times are rough, and are for loops with four states unless the row says otherwise. [bench/main.stet](bench/main.stet) measures most of them.

| The link's loops | An update takes |
|-|-|
| 20 that sleep for 100 slots | 40 µs |
| 1,000 | 1 ms |
| One that sleeps for a million slots | 2 s |
| With limits, and one or two states | 0.4 ms |
| With limits | 2 ms |
| With limits, ten states and ten commands | 200 ms |
| With limits, twenty states and twenty commands | Seconds |

- Learning a load adds about a tenth.
- A loop that may have to wake early takes a few times as long.
- Limits cost more because the feedback has to be simulated from many states. Feedback that keeps going on and off its limits can take 30 times as long as the table says.
- Setting up 1,000 loops usually takes up to a second, but with mixed maximums it can take four seconds. That grows with the cube of their number.
- Finding an open slot takes a step for each closed one. That only matters if maximums such as 2, 4, 8 and so on into the millions leave almost none open.

## What's proved
These hold for any loops and any order of calls. They say that the link follows its rules. That the rules keep a real system within tolerance, or save any battery, is [only tested](#whats-only-tested). The main claims are in [coast.stet](coast.stet), and the formulas that they name are in [formulas.stet](formulas.stet).

**Bookings**
- No slot is booked for two loops. Turns come in order, and one loop's turn never changes another's booking, bound or load.
- A loop's first turn, and each one after an update or a miss, is within its `max_sleep`. If every `max_sleep` is at least the number of loops, the first turns are slots 1, 2, 3 and so on.
- A booking is marked on time exactly if it's by its deadline. `at_risk()` lists just those that aren't, in order of id.
- An update marks a loop as at risk only if no slot by its deadline was open. The loop then gets the earliest open slot.
- A slot is *open* unless it's booked, or kept free for another loop's maximum. None is kept free if every `max_sleep` is at least the number of loops.
- A loop is marked `out_of_tolerance` by an update exactly if its measurement is outside its tolerance.

**Missed turns**
- A miss never moves the loop's deadline, or changes its bound or load.
- A loop's count of [overdue misses](#when-a-loop-stops-answering) starts at zero, goes up by one at each, and goes back to zero at an accepted measurement. Nothing else changes it.
- A retry gets the earliest open slot until the fourth overdue miss. From then on it gets the latest open slot within its wait, or the earliest if there's none. The wait starts at 2 slots and doubles, up to the lesser of `max_sleep` and `horizon`.
- From its first overdue miss until its next accepted measurement, a loop is marked `missed` and is listed by `at_risk()`.

**Commands, deadlines, bounds and loads**
- An update's command is always finite and within its loop's limits.
- The command is minus the gain times the measurement, plus an offset if the loop learns a load, and is then cut to the limits. `is_cut` is true exactly if the cut changed it.
- The offset is a fixed matrix times the newest load. That it cancels the load is only tested.
- The deadline is the last slot, up to `max_sleep` and `horizon`, until which the formula for the worst disturbance stays finite and within tolerance. It uses the command as it was sent, and the bound and the load as they are after this measurement.
- Every measurement but a loop's first has a surprise for each state whose own forecast hasn't overflowed. Up to the deadline, that's every state.
- A state's surprise is its distance from the forecast, divided by how far a disturbance of 1 on that state could have moved it. The forecast starts from the loop's last update, however many turns were missed, with the command that was sent and the load that was known then.
- A surprise that's larger than its state's bound raises that bound at once, even if the loop learns a load. The new bound is the largest of the surprise times `headroom`, the old bound times `memory` and the `least_disturbance`, up to the largest float. A state with no surprise keeps its bound.
- Each load starts at zero, and stays there without a `learning_time`. With a `learning_time` of T, a measurement k slots after the last moves it toward that measurement by the surprise times k / (k + T). It stays as it was after four or more overdue misses, if there's no surprise, or if it would overflow. That these steps lead to the real load isn't proved, and for some loops they don't.

**Refusals and panics**
- `update` accepts a measurement exactly if it's that loop's turn and slot, and the measurement has a finite number for each state and a command that's finite before it's cut. `miss` accepts exactly the next turn.
- `Link` refuses a loop with a wrong field, and never names a field that's right. It accepts one or more loops whose fields are right, if every `max_sleep` is at least their number. Judging whether feedback settles, as a `learning_time` needs, is only tested.
- A call that's refused changes nothing, the load included. `OutOfTurn` holds the turn that really is next, and a bad measurement's reason is true of it.
- Every call ends, and none panics, with the exceptions below.

## Where the proofs stop
- The formulas are worked out in floats, just as the code is. It's proved that the code follows them, and only tested that they describe a real system. They can be off by a rounding error, which an unstable model magnifies like any other disturbance.
- Three things are checked at run time, and panic: an id that's not in the link, given to `booking`, `disturbance_bound` or `load`; a state or limits of the wrong size, given straight to `Loop.command`; and a slot number past the largest Int. A silent loop's waits reach that in 65 overdue misses if both its `max_sleep` and its `horizon` are the largest Int, though no real link would last until then.
- Nothing is proved about time or memory. What's proved is that no deadline is past the `horizon`, and that no call has more than `max_sleep` slots of the past to predict.

## What's only tested
- The error stays within tolerance up to the deadline. The deadline is compared with a search of every extreme disturbance. Simulated systems on a crowded, lossy link are also pushed as hard as their bounds allow, including bounds that have risen or faded, around learned loads and with commands that are cut.
- A dead pendulum among ten takes 16 of 5,000 slots, while the others stay upright.
- The offset is the best one, in any units and with ties. Simulated tanks and pendulums are held under loads and limits.
- The learned load comes to match the real one for simulated tanks. For [some loops](#loads) it doesn't.
- A free state that feeds into nothing doesn't hide another state's surprise, even if it overflows. Nor does it change a booking until it would overflow, and nor does a steady load that's zero.
- A loop wakes early enough to stop, which is compared with simulated feedback. It's proved only that the loop gets the latest open slot by the one it chose, or the earliest if there's none.
- Carts and pendulums are held under a steady push, to within half a percent of their tolerance.
- Loops that need up to half the slots are accepted. When some `max_sleep` is less than the number of loops, which slots are kept free and which go to first turns is only tested too.

## Finding your way in the code
Run `stet prove` to check the proofs, and `stet test --scripts` for the tests. [NOTES.md](NOTES.md) has the rules that a change has to keep.

| To see | Start at |
|-|-|
| What callers use, and the main claims | [coast.stet](coast.stet) and [model.stet](model.stet) |
| One loop's side of a turn | [controller.stet](controller.stet) |
| Deadlines and surprises | [forecast.stet](forecast.stet) |
| Bounds, loads and offsets | [learning.stet](learning.stet) and [balance.stet](balance.stet) |
| Waking early | [waking/alarm.stet](waking/alarm.stet) |
| Sharing the slots, and retries | [timetable.stet](timetable.stet) and [retry.stet](retry.stet) |
| Tests of a whole link, and the helpers that tests share | [tests/](tests/) and [tests/helpers/](tests/helpers/) |
