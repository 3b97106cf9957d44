# Notes

## Open questions about the spec
- **What does a pause cost?** The spec only says that pauses are accounted for. Here paused days
  aren't credited, and that's all: a paused member keeps their old places and gets a rank. If the
  association's rules let seniority grow during a pause, leave the pauses file out.
- **When does waiting time start?** Here, at the member's earliest sign-up for any building.
- **Which wins in a circle, waiting time or fewer reversals?** The spec asks for both. Here fewer
  reversals win, and waiting time chooses among equally good orders. So the applicant who has waited
  longest can be overtaken, when that spares more people.

## Rules that must always hold
1. I get exactly one rank, and nobody else has it.
2. I stay on the lists of exactly the buildings that I had chosen.
3. If the old lists allow a common order, nobody overtakes me.
4. Only somebody who is caught in the same contradiction as I am can overtake me.
5. Every time that I'm overtaken is listed, and nothing is listed that didn't happen.
6. I'm credited with every day that I waited and wasn't paused, and with no other.
7. A run leaves a whole result or none, and never writes over an earlier one.
