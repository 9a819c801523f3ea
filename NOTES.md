# Notes

## Open questions about the spec
- **Who wins a tie?** When a table and an index disagree, both pages pass their checksums and no
  other copy can say which is right, the spec doesn't choose. Repair may then add a missing entry,
  but never erases or changes one, since the index may hold the last true word on a record. The row
  is held for a person to decide.
- **What should a query do when no sound copy can answer it?** It prints no rows and fails. A
  partial list of the records to keep could be taken for the whole list.

## Rules that must always hold
1. No query relies on a range that's known to be damaged. It's answered in full from sound copies,
   or it's refused.
2. An index or a summary is rebuilt only from table pages that pass their own checks.
3. A table's rows change only when a person asks for it. Checking and repairing never rewrite them.
4. The report lists each missing, extra or altered entry that the check found, exactly once.
5. Repair never erases what an index says about a record unless the other copies outvote it.
6. A crash loses no finished command and no finished repair step, and leaves none half done.
