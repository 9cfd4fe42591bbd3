# Notes

## Rules that must always hold
1. No slot is booked for two loops.
2. Each loop is booked by its predicted deadline, or is reported as at risk. One that's backing off is always reported, for a missed turn.
3. No loop sleeps past its maximum, however busy the link is, and however long the loop has been silent.
4. A surprise larger than the disturbance bound raises that bound at once, before the next sleep is worked out. That's so even if the loop learns a load, or has been backing off.
5. If the model is right and the disturbance stays within its bound around the learned load, the error stays within tolerance up to the deadline, whether or not the command was cut.
6. A call that's refused changes nothing, not even the load or the count of overdue misses.
7. No command is ever outside its loop's limits.
8. No loop backs off before its fourth overdue miss in a row. Until then, a retry gets the earliest open slot.
9. Backing off never changes another loop's booking, or the silent loop's bound or load. The measurement that ends it never changes the load either.

## Other rules
These are the ones that neither SPEC.md nor README.md gives.

**Setting up**
- A link's loops are fixed when it's made. It's meant for about a thousand at most, but more aren't refused, and nor is a large `max_sleep`.
- Some sets of loops that need over half the slots are refused even where a fixed rota could keep their maximums, such as 3, 5, 5 and 1,000.
- Limits are refused if their count is wrong, if one isn't a number, or if a range has no finite command in it.
- A learning time is refused if it's under 1. Feedback counts as settling if it leaves under a billionth of each state within 2^39 slots.

**Bookings**
- Slots go to whoever asks first, and no loop has priority. A booking is never moved for a more urgent loop, since a sleeping controller can't hear of the change.
- Every loop is reported as at risk until its first measurement, since nothing can be predicted for it.
- A loop that stays silent is retried for as long as the link runs.

**Errors, surprises and commands**
- The error is the state's distance from its set point, and not the drift since the last measurement. One that exactly equals its tolerance is within it. One that's measured outside puts the loop at risk, even if its command would bring it back in one slot.
- Sensor noise and errors in the model count as disturbance.
- A deadline comes before the forecast overflows, even if the state that overflows is free. After the deadline, a state whose forecast has overflowed has a surprise of NaN. If every state's has, the reply has no surprise.
- The link takes every command to be applied in its slot. No call reports a lost reply.
- `Loop.command` is cut to the limits too. It has no offset, since only a link knows the load.
- Offsets whose effects differ only by rounding are a tie, and an effect that's only rounding counts as none.

**Waking early**
- A state counts as brought to rest, even away from zero, once a wait of a million slots or more changes it by under one part in 10,000.
- A loop that would rest outside its tolerance even with the best offset and no limits is woken as soon as it can be.
- A loop isn't woken early for the side of a tolerance that its limited feedback can't hold at all, as under too great a load or with a limit of exactly zero, since that would take every slot without saving it. That's a side which the limits let it cross from rest, under a steady billionth of its disturbance or none. Its deadline still applies.
- Waking early goes by the newest load, and whether a steady push could be held is judged from where feedback would leave the loop under it. A loop that could hold the push from there, but not from where it is, may sleep for as long as that makes it no worse, to within half a percent. One that would run away is woken as soon as it can be.
