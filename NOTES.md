# Notes

## Open questions
- **Whose mix do the "target shares" describe?** Every recording that can be placed is placed, so
  both sides can't match a mix that the collection doesn't have. The targets describe evaluation,
  and tuning gets the rest. With no targets, both sides get the collection's own mix.
- **What if an edited description ties an evaluation recording to tuning?** The spec only covers
  newcomers. Such a recording is withdrawn from evaluation, and goes on neither side.
- **Does a held-out recording still connect others?** No. If it did, holding it out would mend
  nothing. Only recordings on a side, and those once used for tuning, form connections.

## Rules that must always hold
1. No room, wearer or original take is on both sides, so related recordings never straddle the
   split, even when they're connected only through others.
2. A recording once used for tuning never enters evaluation. Nor does one that shares its room,
   wearer or take, even after it's been deleted, renamed or described differently.
3. A newcomer is held out only if it would join the two sides, and I'm told the connection.
4. New recordings never push an earlier one off its side.
5. A preview changes nothing, and a build does what the preview showed.
6. A build never touches my recordings, and one that's cut short leaves no leak and no tuning link
   that the history doesn't know of.
