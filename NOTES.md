# Notes

## Open questions
- **Can an uploader be retired?** The spec doesn't say so, and dropping one would delete records
  that it never acknowledged. So there's no such command, and an uploader that has stopped for good
  keeps its segments alive until someone acknowledges them in its name.
- **Is a record "acknowledged by every uploader" when there are no uploaders?** We say no, and keep
  everything for the first one that's added.

## Rules that must always hold
1. A segment is deleted only when every uploader has acknowledged every record in it.
2. An uploader's cursor never moves past a record that it's still waiting for.
3. A confirmed record is still there after a crash, under the same id, for each uploader that's
   waiting for it.
4. A confirmed acknowledgment is still there after a crash, even if it's ahead of the cursor.
5. A half-written or damaged record is never handed out.
6. An acknowledgment counts only for the uploader that made it, and for the records that it names.
