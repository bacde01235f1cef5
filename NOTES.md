# Notes

## Open questions
- **What is "the prediction"?** Here it is the goal difference, to a tenth of a goal, so 3-1 and 7-5
  are the same result. The spec leaves the rating method to the builder.
- **What is an upset?** Here it is a match that the side predicted to lose won or drew, with the
  prediction out by two goals or more. The friend plays only in upsets, so a favorite who wins by
  far too many is left unexplained.
- **Should a season outlive the session?** The spec doesn't mention saving, so nothing is saved.

## Rules that must always hold
1. I can follow every line from top to bottom, through every crossing, even without color.
2. Each match has one interchange, where I am bunched with my teammates and with nobody else.
3. The friend plays for at most one side in a match.
4. The friend appears only where that brings the prediction closer to the real score.
5. Given the children's ratings, no other strength or appearances would explain the upsets better.
6. When we pick sides we take turns, nobody is picked twice, and nobody is left out.
7. A line that I mistype changes nothing, and never ends the session.
