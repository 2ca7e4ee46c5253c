# Notes

## Open questions
- May boxes overlap? SPEC.md doesn't say. They may, so that one box can be nudged past another, and
  the editor warns for as long as one hides part of another.
- Do other connectors count as being in the way? They do: a line may cross another at a right angle,
  but never shares a stretch or a corner with it. So a very crowded box can have "no way through".

## Rules that must always hold
1. A connector never runs through a box or a label.
2. A connection is never lost silently. If there's no way through, it's kept, the editor says so, and
   its line comes back when there's room.
3. Moving one box doesn't change lines that had no reason to change.
4. Lines meet only where they cross at a right angle, and a crossing never looks like a junction.
5. The exported text is laid out exactly as the canvas is.
6. Undo brings back exactly what was there, lines included.
7. A saved diagram opens exactly as it was, and no work is overwritten or dropped without asking.
