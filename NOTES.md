# Notes

## Open questions
SPEC.md leaves these open. Each says what the service does until the owner decides.

- **Whose month is it?** A month is a calendar month in UTC, for every reader.
- **What does a browser know after signing out?** Signing in copies the browser's history into the
  account, and the browser keeps its own. It doesn't learn the account's, since the next person at
  a shared computer would inherit that. So a story that was only read signed in costs the browser a
  view, and each account that signs in on a browser takes on what was read there anonymously.
- **Does reading a story as a subscriber, or during an emergency, unlock it?** No. Only a free view
  or a gift does, so the story is metered as usual once the subscription or the emergency ends.
- **How long are visits kept?** For ever, so that any month can be replayed. Nothing erases a reader.

## Rules that must always hold
1. Going back to a story that I unlocked this month never costs me another view, even if it has been
   renamed or regrouped since.
2. When I sign in, I lose nothing that I had unlocked, and no story is counted twice.
3. Neither a gift nor a free view is spent on something that I could already open.
4. I only hit the wall when I have no way in, and I never get more free views than the allowance.
5. A gift link is only spent once.
6. A replay changes nothing, and under an unchanged policy it tells me what really happened.
7. Only editors can change stories or the policy, and only the site can act for readers.
