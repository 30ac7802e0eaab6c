# Notes

## Open questions
- **Is an underflow worth reporting by itself?** The spec asks for hidden overflows, and is silent on this. Tiny
  probabilities underflow all the time and do no harm, so one is reported only if it leads to an infinity or a NaN.
- **How far does a contradiction reach?** "That trail" is taken to be everything behind one result of one policy. A
  contradiction at any step that the result used withholds all blame for it. Other results keep their verdicts.

## Rules that must always hold
1. Every result that comes out infinite or not a number gets a trail.
2. Blame goes to the step where the trouble began. A formula that only passed it along is a carrier, and is never blamed.
3. An overflow that a result depends on is reported, even if the result looks innocent.
4. If a flag and its value contradict each other, I'm told so, and nothing is blamed on that trail.
5. The flags that I'm shown belong to that one operation, and are never left over from an earlier one.
6. Policies are grouped together exactly when they share a cause, and grouping loses none of them.
7. The order in which I write my formulas doesn't change a result.
