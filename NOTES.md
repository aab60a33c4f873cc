# Notes

## Open questions
- "Each point's influences add up to exactly one hundred percent" can't hold before the first bone
  is laid. Until then a point has no influences, and stays where it was drawn.
- "Bones never change length" is read as a rule about posing. Moving a joint in the Bones tool
  changes the skeleton itself, and so its lengths.

## Rules that must always hold
1. No pose makes a bone longer or shorter, or pulls it off its joint.
2. No joint ever passes its limits, even when the target is out of reach.
3. Each point's influences add up to exactly 100%, and none is negative.
4. Returning to the rest pose restores my drawing exactly.
5. My work isn't lost: what I save is what I open, and any change can be undone.
