# Notes

## Open questions
- **What if the maximum sleeps can't all be kept?** SPEC.md lets a deadline be missed if that's reported, but never a maximum. So such a set of loops is refused when the link is made, and the set is fixed from then on. So are some sets that need over half the slots, even where a fixed rota could keep them, such as maximums of 3, 5, 5 and 1,000.
- **May a booking be moved to make room for a more urgent loop?** We say no, since a sleeping controller can't hear of the change. The urgent loop is reported as at risk, and gets the earliest open slot.
- **What is "the error"?** We take it to be the state's distance from its set point, with a tolerance for each state, and not the drift since the last measurement.
- **May a loop be woken before it needs to be, to limit the work of predicting?** We say yes. A loop is woken by its `horizon`, a million slots unless the caller changes it, since a stable loop with no practical maximum would otherwise be predicted for ever. The alternative is to refuse a large `max_sleep`.
- **What if a reply is lost?** We leave it to the caller to send it again. The link takes every command to be applied in its slot, so a loop that still holds its old one can leave its tolerance while it's marked on time. The alternative is a call that reports the loss and works the deadline out again.
- **Should a bound have a floor by default?** It has none, since only the caller knows a state's scale. With a bound of zero, rounding alone can break rule 5 for an unstable loop. With a = 1.3, b = 0.1, a gain of 3 and a state of 0.37, the loop is booked for 1,000 slots, and in exact arithmetic it passes a tolerance of 1 after 140. `least_disturbance` prevents that.
- **How many loops must a link hold?** We assume about a thousand at most. README.md gives the times.

## Rules that must always hold
1. No slot is booked for two loops.
2. Each loop is booked by its predicted deadline, or is reported as at risk.
3. No loop sleeps past its maximum, however busy the link is.
4. A surprise larger than the disturbance bound raises that bound at once, before the next sleep is worked out.
5. If the model is right and the disturbance stays within its bound, the error stays within tolerance up to the deadline.
6. A call that's refused changes nothing.

## Other rules
- Every loop is reported as at risk until its first measurement, since nothing can be predicted for it.
- An error that exactly equals its tolerance is within it.
- A loop that's measured outside its tolerance is at risk, even if its command would bring it back in one slot.
- A missed turn counts as waking, so the maximum sleep starts again from it. The deadline doesn't move, so the retry is usually at risk.
- A loop that stays silent is retried for as long as the link runs. It holds one booking at a time, like any other.
- Slots go to whoever asks first. No loop has priority.
- A deadline comes before the forecast overflows, even if the state that overflows is free.
- If a state's forecast has overflowed, as an unstable one's does after a long silence, its surprise is NaN and its bound stays as it was. The states that don't depend on it learn as usual. If every state's has overflowed, the reply has no surprise.
- Sensor noise and errors in the model count as disturbance.
