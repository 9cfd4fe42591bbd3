# Notes

## Open questions
- **How near to the most that its feedback can hold should a steady push be ridden out?** A push that's right on that edge leaves no time for any sleep. If the declared disturbance can be held from rest, all of it is ridden out. If it can't, we ride out 90% of the strongest push that can. So a push in the last tenth may be woken for too late. The alternative is that such a loop takes nearly every slot, even while it's only shaken.

## Rules that must always hold
1. No slot is booked for two loops.
2. Each loop is booked by its predicted deadline, or is reported as at risk.
3. No loop sleeps past its maximum, however busy the link is, and however long the loop has been silent.
4. A surprise larger than the disturbance bound raises that bound at once, before the next sleep is worked out. Learning a load never hides one.
5. If the model is right and the disturbance stays within its bound around the learned load, the error stays within tolerance up to the deadline, whether or not the command was cut.
6. A call that's refused changes nothing, the load included.
7. No command is ever outside its loop's limits.
8. A loop that's backing off is always reported as at risk, for a missed turn.
9. Backing off never changes another loop's booking, or the silent loop's bound or load.
10. No loop backs off before its fourth overdue miss in a row. Until then, a retry gets the earliest open slot.
11. A measurement that comes after four or more overdue misses never changes the load. Its surprise still raises a smaller bound at once.

## Other rules
- Loops whose maximum sleeps can't all be kept are refused when the link is made, and the set is fixed from then on. So are some sets that need over half the slots, even where a fixed rota could keep them, such as maximums of 3, 5, 5 and 1,000.
- A booking is never moved to make room for a more urgent loop, since a sleeping controller can't hear of the change. The urgent loop is reported as at risk, and gets the earliest open slot.
- The error is the state's distance from its set point, with a tolerance for each state, and not the drift since the last measurement.
- A loop is woken by its `horizon`, even if it could sleep for longer, and a silent loop's wait stops there too. A large `max_sleep` isn't refused.
- The link takes every command to be applied in its slot. If a reply is lost, the caller has to send it again, and no call reports the loss.
- A bound has no floor unless `least_disturbance` gives it one. With a bound of zero, rounding alone can break rule 5 for an unstable loop.
- A link is meant for about a thousand loops at most. More aren't refused.
- Every loop is reported as at risk until its first measurement, since nothing can be predicted for it.
- An error that exactly equals its tolerance is within it.
- A loop that's measured outside its tolerance is at risk, even if its command would bring it back in one slot.
- A missed turn counts as waking, so the maximum sleep starts again from it. The deadline doesn't move, so the retry is usually at risk.
- A loop that stays silent is retried for as long as the link runs. It holds one booking at a time, like any other.
- A refused measurement neither adds to a loop's count of overdue misses nor starts it afresh.
- Slots go to whoever asks first. No loop has priority.
- A deadline comes before the forecast overflows, even if the state that overflows is free.
- If a state's forecast has overflowed, as an unstable one's does after a long silence, its surprise is NaN and its bound stays as it was. The states that don't depend on it learn as usual. If every state's has overflowed, the reply has no surprise.
- Sensor noise and errors in the model count as disturbance.
- Limits are refused if their count is wrong, if one isn't a number, or if a range has no finite command in it. A command that just equals a limit isn't cut.
- `Loop.command` is cut to the limits too. It has no offset, since only a link knows the load.
- A learning time is refused if it's under 1. Feedback counts as settling if it leaves under a billionth of each state within 2^39 slots.
- A measurement is refused if its command overflows before the cut, even if only its offset does.
- The surprise and the bound come from the old load. The command, the deadline and waking early use the new one.
- Offsets whose effects differ only by rounding are a tie, and an effect that's only rounding counts as none.
- A loop that would rest outside its tolerance even with the best offset and no limits is woken as soon as it can be.
- A loop isn't woken early for the side of a tolerance that its limited feedback can't hold at all, as under too great a load or with a limit of exactly zero, since that would take every slot without saving it. That's a side which the limits let it cross from rest, under a steady billionth of its disturbance or none. Its deadline still applies.
- A state counts as brought to rest, even away from zero, once a wait of a million slots or more changes it by under one part in 10,000.
- Whether a steady push could be held is judged from where feedback would leave the loop, on top of its learned load. A loop that could hold it from there, but not from where it is, may sleep for as long as that makes it no worse, to within half a percent. One that would run away is woken as soon as it can be.
