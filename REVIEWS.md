# Reviews

## 2027-01-09, at e3b052d
I drove the built library from a caller that isn't committed. The tank is README's, and the cart and the pendulum are the demo's.

These held up:
- Backing off, on 223 random links and 44,600 turns, with dead and lossy loops and short maximums and horizons. No slot was shared and no maximum was broken. Where every unbooked slot was open, each retry matched a separate model of the ticket's rules.
- 587 random loops of up to four states. Their offsets matched exact fractions, and their first bookings didn't change with the states' units, from 1e-6 to 1e6.
- Bad measurements, turns out of order, a measurement right on its tolerance, 1,000 loops, and sleeps of a million slots.

### Bugs, worst first
**1. Two carts whose feedback brings them together are never woken early, and leave their tolerance.**
```text
a [[1, 0.01, 0, 0], [0, 1, 0, 0], [0, 0, 1, 0.01], [0, 0, 0, 1]]
b [[0, 0], [0.01, 0], [0, 0], [0, 0.01]]
gain [[2, 2.5, -2, 0], [-2, 0, 2, 2.5]]
tolerance [0.2, infinity, 0.2, infinity], disturbance [0, 0.002, 0, 0.002], max_sleep 300
```
Measure all zeros in slot 1. Push by [0, 0.002, 0, -0.002], which is within the bound, in slots 1 to 141, and not at all after that.
- **Right:** a booking near slot 108. README says that a loop wakes before it's too fast to stop, "as judged by the states that the feedback brings to rest", and this feedback brings all four to rest. With the gain's two 2s changed to 2.000001, the booking is 108, and the carts stay within 72% of their tolerance on 39 turns in 3,000 slots.
- **Seen:** it's booked on time for its deadline, 142, when it's too late to stop. The carts go to 135% of their tolerance, are outside it in 1,119 of 3,000 slots, and take 1,154 turns. The booking is 142 with limits of ±0.5 too. All 24 other gains and frictions that I tried were booked for their deadlines as well.

**2. A steady load is never learned by some loops that follow README's advice on T.** The models are exact, there's no noise, and the state starts at zero.
- Six rooms in a row. `a` has 0.1 between neighbours, and a diagonal of 0.899 at the ends and 0.799 elsewhere. `b` is 0.01 and the gain 0.3 on the diagonal. Each room has tolerance 1, disturbance 0.002 and a real load of 0.001. `max_sleep` and T are both 200.
- A spring with a period of 200 slots. With w = 2π / 200, `a` is [[cos w, sin w], [-sin w, cos w]], `b` [[0], [0.01]], gain [[0, 1]], tolerance [1, 1] and disturbance [0.001, 0.001]. The real load is [0, 0.001]. `max_sleep` and T are both 80, which is under half of the period, as README asks.
- **Right:** `load(id)` settles at 0.001. README says that a T near the usual sleep "closes half of the gap at each turn", and that a load takes a few times T to learn. Four such rooms do settle, and so does the spring with both at 70.
- **Seen:** after 200,000 slots, the first room's load still swings between 0.00016 and 0.00185, and its bound is over twice the first guess. Five and eight rooms don't settle either. After 100,000 slots, the spring's load swings between -0.0018 and 0.0038, and its error is three times as large as without learning. Nothing is reported, though both stay within tolerance.

**3. A cart that can only be pushed one way takes every slot while it stands still.** Give the cart limits of 0 to 1 and a `least_disturbance` of [0, 0.002], and measure [0, 0] at every turn.
- **Right:** a sleep until about slot 127. Its feedback can't hold the positive side at all, and NOTES.md says that a loop isn't woken early for such a side, "since that would take every slot without saving it". With limits of 1e-9 to 1, which can't hold that side either, it's booked for 127, and takes 16 of 2,000 slots.
- **Seen:** it's booked on time for slot 2, with a deadline of 142, and takes all 2,000 slots. Without the floor it takes 356, and the pendulum with the same limits takes all 2,000.

### For the owner to decide
These follow the written rules, but could hurt a user.
- **Should a loop learn its load from the measurement that ends a long silence?** The cart, with T = 200, measures [0.05, 0] in slot 1 and dies. In slot 6,043 it's back, at rest at zero. The link takes it to have held its command all along, so it learns a false load and sends -7.4, on time. That drives the cart to 10 times its tolerance, or 97 times after 60,000 silent slots. Without a T it stays at zero.
- **Should one wild reading be learned as a load?** An undisturbed tank with T = 200 misreads 50 once, in slot 201. The commands that follow take its real level to 6.1, and it's outside its tolerance for 621 slots. Without a T it reaches 0.5.
- **Should a bound have a floor by default?** After 20,000 calm slots, a steady push of just the pendulum's declared disturbance took it to 3.9 times its tolerance, at the worst of ten starting times. With that as its `least_disturbance`, it stayed inside. Likewise, a tank with T = 200 goes to 1.3 when a load of 0.012 stops.
- **Should `horizon` be kept as `max_sleep` is?** NOTES.md says that a loop is woken by its horizon. Of ten tanks with a horizon of 2, the first is measured in slot 1 and booked for 11. It's reported as at risk.
- **Should waking early allow for the top of a swing?** It goes by a sample of times even without limits. One of the 587 random loops was booked for a slot from which its feedback could go 12% past its tolerance.
- **Is a slower setup acceptable?** README gives a second for 1,000 loops. With maximums of 2, 4, 8, 16, 32 and 64 among them, it took 3.8 s.

## 2027-01-09, second review, at ecd8e05
I drove the built library from a caller that isn't committed, and looked where the first review didn't: pushes that go on after a loop wakes, models whose states are past readings, waking early on a busy link, and silences without a T. The tank, the cart and the pendulum are as above. Every model is exact, and starts at zero unless it says otherwise.

I simulated about 2,000 random stable loops and loops with a T, and screened as many with limits. I saw no panic. These held up:
- The pendulum with limits of ±0.5 to ±1, under steady loads of up to 0.002 with and without a T. With ±0.5 and ±1, it also stood under noise down to a ten-thousandth of its first bound.
- Three links of tanks on which slots are kept free for short maximums. No update left a loop at risk.
- Sleeps of a million slots with 20 and 30 states. With 30 that takes 12 to 76 s, and longer the faster the model decays.

### Bugs, worst first
**1. A pendulum with limits falls for good under a push that's within its bound.** Give the pendulum a gain of [[40, 10]] and limits of ±0.5. It's alone on its link, and misses no turn. Push by [0, 0.003], its declared disturbance, in every slot.
- **Right:** a booking by slot 17. README says that an unstable loop wakes "while it would be short of its point of no return even with twice the disturbance". Its limited feedback can hold this push: run in every slot from slot 17 on, it keeps the angle within 15% of its tolerance.
- **Seen:** it's booked for 20, and from there its feedback can't save it unless the push eases. Its bookings are on time until the turn in slot 138, it's outside its tolerance in 139, and it's 3,000 tolerances out by 400. A `least_disturbance` of [0, 0.003] or a T of 50 doesn't help.
- The cart does the same under its own declared push, but comes back. It goes to 177% of its tolerance with limits of ±0.3, and to 107% with none, where feedback in every slot keeps it under 50%. The ticket's case 3 has that last booking, 127, so a cure may need the owner's word.

**2. A model whose states are past readings is woken over 30 times as often as it needs.** These are the same three lags in a row, with the same output, feedback and push. Both have gain [[1, 0, 0]], tolerance [1, infinity, infinity] and `max_sleep` 200. The first is the form that fitting a model to logged data gives.
```text
readings: a [[2.97, -2.9403, 0.970299], [1, 0, 0], [0, 1, 0]]  b [[1e-6], [0], [0]]  disturbance [1e-6, 0, 0]
stages:   a [[0.99, 0.01, 0], [0, 0.99, 0.01], [0, 0, 0.99]]   b [[0], [0], [0.01]]  disturbance [0, 0, 0.01]
```
- **Right:** measured at zero in slot 1, it's booked for its deadline, 201, as the second is. README wakes a loop earlier only if it would be "moving too fast for its feedback to stop it". After the worst push within the bound up to slot 201, the feedback keeps the first within 47% of its tolerance.
- **Seen:** the first is booked for slot 9. Under uniform random pushes within the declared disturbance, it takes 3,669 of 20,000 slots and the second takes 100. Both stay within 6% of their tolerance.

**3. `Link` refuses a T for a loop whose feedback does settle.** Give the first model of bug 2 a `learning_time` of 200.
- **Right:** it's accepted, as the second is. By NOTES.md, feedback settles if it leaves under a billionth of each state within 2^39 slots. Worked out to 80 digits, this does so within 8,192.
- **Seen:** "loop 0: learning_time must be at least 1, and needs feedback that settles every state at zero". Four lags of 0.95 and five of 0.9 in that form are refused too, with no gain, though they settle by themselves.

**4. One stable loop learns a false load with every T that I tried.** This is like the first review's bug 2, but a larger T doesn't cure it.
```text
a [[0.94, -0.06, -0.04], [0.04, 1, 0.01], [-0.02, 0.02, 1]]  b [[0], [0], [0.01]]  gain [[0, 0, 0.1]]
tolerance 1 and disturbance 0.0001 for each state, max_sleep 200, a real load of [0, 0, 0.0001]
```
- **Right:** `load(id)` settles at the real load. README says that a new one takes a few times T to learn.
- **Seen:** with a T of 20, 200, 2,000 or 20,000, after at least 60 times T, it has a load of 0.0009 to 0.0023 in size on the first state, which has none. The worst error is 8 to 11 times what it is without a T. It stays within tolerance, and nothing is reported.

### For the owner to decide
These follow the written rules, but could hurt a user.
- **Should a loop be at risk when a busy link can't wake it in time to stop?** The pendulum with limits of ±0.5 wants slot 20, and has a deadline of 69. As loop 0 ahead of 40 tanks, whose first turns fill slots 2 to 41, it's booked for 42 and marked on time. Under a steady push of 0.002 it then falls for good, and isn't flagged until slot 102. Alone, it stays within 20% of its tolerance.
- **Should a loop be woken early for a state that never quite comes to rest?** Add a wave to the pendulum's model, as two free states that turn by 0.01 radians a slot, and let the first add 0.01 of itself to the speed. The wave stays at zero, nothing pushes, and the angle starts at 0.02. The pendulum is then outside its tolerance in 2,679 of 6,000 slots, and with limits of ±1 it falls for good. With that 0.01 of coupling set to zero, it stays inside either way.
- **Should a dead loop back off while its deadline is far away?** Give the first model of bug 2 a disturbance of [5e-7, 0, 0] and a `max_sleep` of a million. Measured at zero, it's booked for 12 with a deadline of 1,000,001. If it then dies, it takes 49,989 of the first 50,000 slots and stays marked on time, since no miss is overdue.
- **Should a long silence raise a bound without limit?** A pole on a cart is measured at an angle of 0.01, is silent until slot 20,016, and comes back at rest. Its cart's bounds become about 1e277, and it's at risk in each of the next 12,415 turns while it stands still. It has no T. Its `a` is [[1, 0.01, 0, 0], [0, 1, -0.01, 0], [0, 0, 1, 0.01], [0, 0, 0.11, 1]], `b` [[0], [0.01], [0], [-0.01]], gain [[-1, -2.3, -32, -10]], tolerance [1, infinity, 0.2, infinity], disturbance [0, 0.001, 0, 0.001] and `max_sleep` 100.
- **Should a loop be woken before its held command overshoots?** The tank starts at 0.5, and nothing pushes it. With a gain of 5, 20 or 100, it's thrown from one side of its tolerance to the other without end, and takes 500, 2,000 or 10,000 of 20,000 slots. With a gain of 1 it takes 101. README doesn't warn that a higher gain costs battery.
