# Reviews

## 2027-01-09, at e3b052d
I drove the built library from a caller that isn't committed. The tank is README's, and the cart and the pendulum are the demo's.

These held up:
- Backing off, on 223 random links and 44,600 turns, with dead and lossy loops and short maximums and horizons. No slot was shared and no maximum was broken. Where every unbooked slot was open, each retry matched a separate model of the ticket's rules.
- 587 random loops of up to four states. Their offsets matched exact fractions, and their first bookings didn't change with the states' units, from 1e-6 to 1e6.
- Bad measurements, turns out of order, a measurement right on its tolerance, 1,000 loops, and sleeps of a million slots.

### Bugs, worst first
**1. Two carts whose feedback brings them together are never woken early, and leave their tolerance.**
```text
a [[1, 0.01, 0, 0], [0, 1, 0, 0], [0, 0, 1, 0.01], [0, 0, 0, 1]]
b [[0, 0], [0.01, 0], [0, 0], [0, 0.01]]
gain [[2, 2.5, -2, 0], [-2, 0, 2, 2.5]]
tolerance [0.2, infinity, 0.2, infinity], disturbance [0, 0.002, 0, 0.002], max_sleep 300
```
Measure all zeros in slot 1. Push by [0, 0.002, 0, -0.002], which is within the bound, in slots 1 to 141, and not at all after that.
- **Right:** a booking near slot 108. README says that a loop wakes before it's too fast to stop, "as judged by the states that the feedback brings to rest", and this feedback brings all four to rest. With the gain's two 2s changed to 2.000001, the booking is 108, and the carts stay within 72% of their tolerance on 39 turns in 3,000 slots.
- **Seen:** it's booked on time for its deadline, 142, when it's too late to stop. The carts go to 135% of their tolerance, are outside it in 1,119 of 3,000 slots, and take 1,154 turns. The booking is 142 with limits of ±0.5 too. All 24 other gains and frictions that I tried were booked for their deadlines as well.

**2. A steady load is never learned by some loops that follow README's advice on T.** The models are exact, there's no noise, and the state starts at zero.
- Six rooms in a row. `a` has 0.1 between neighbours, and a diagonal of 0.899 at the ends and 0.799 elsewhere. `b` is 0.01 and the gain 0.3 on the diagonal. Each room has tolerance 1, disturbance 0.002 and a real load of 0.001. `max_sleep` and T are both 200.
- A spring with a period of 200 slots. With w = 2π / 200, `a` is [[cos w, sin w], [-sin w, cos w]], `b` [[0], [0.01]], gain [[0, 1]], tolerance [1, 1] and disturbance [0.001, 0.001]. The real load is [0, 0.001]. `max_sleep` and T are both 80, which is under half of the period, as README asks.
- **Right:** `load(id)` settles at 0.001. README says that a T near the usual sleep "closes half of the gap at each turn", and that a load takes a few times T to learn. Four such rooms do settle, and so does the spring with both at 70.
- **Seen:** after 200,000 slots, the first room's load still swings between 0.00016 and 0.00185, and its bound is over twice the first guess. Five and eight rooms don't settle either. After 100,000 slots, the spring's load swings between -0.0018 and 0.0038, and its error is three times as large as without learning. Nothing is reported, though both stay within tolerance.

**3. A cart that can only be pushed one way takes every slot while it stands still.** Give the cart limits of 0 to 1 and a `least_disturbance` of [0, 0.002], and measure [0, 0] at every turn.
- **Right:** a sleep until about slot 127. Its feedback can't hold the positive side at all, and NOTES.md says that a loop isn't woken early for such a side, "since that would take every slot without saving it". With limits of 1e-9 to 1, which can't hold that side either, it's booked for 127, and takes 16 of 2,000 slots.
- **Seen:** it's booked on time for slot 2, with a deadline of 142, and takes all 2,000 slots. Without the floor it takes 356, and the pendulum with the same limits takes all 2,000.

### For the owner to decide
These follow the written rules, but could hurt a user.
- **Should a loop learn its load from the measurement that ends a long silence?** The cart, with T = 200, measures [0.05, 0] in slot 1 and dies. In slot 6,043 it's back, at rest at zero. The link takes it to have held its command all along, so it learns a false load and sends -7.4, on time. That drives the cart to 10 times its tolerance, or 97 times after 60,000 silent slots. Without a T it stays at zero.
- **Should one wild reading be learned as a load?** An undisturbed tank with T = 200 misreads 50 once, in slot 201. The commands that follow take its real level to 6.1, and it's outside its tolerance for 621 slots. Without a T it reaches 0.5.
- **Should a bound have a floor by default?** After 20,000 calm slots, a steady push of just the pendulum's declared disturbance took it to 3.9 times its tolerance, at the worst of ten starting times. With that as its `least_disturbance`, it stayed inside. Likewise, a tank with T = 200 goes to 1.3 when a load of 0.012 stops.
- **Should `horizon` be kept as `max_sleep` is?** NOTES.md says that a loop is woken by its horizon. Of ten tanks with a horizon of 2, the first is measured in slot 1 and booked for 11. It's reported as at risk.
- **Should waking early allow for the top of a swing?** It goes by a sample of times even without limits. One of the 587 random loops was booked for a slot from which its feedback could go 12% past its tolerance.
- **Is a slower setup acceptable?** README gives a second for 1,000 loops. With maximums of 2, 4, 8, 16, 32 and 64 among them, it took 3.8 s.
