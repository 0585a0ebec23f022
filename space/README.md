# How the records work
This page is for the package's programmers. Each file's first comment has the details.

## What's recorded
- **Each node has a free list** (free_list.stet). That's a B+ tree which knows the best size and alignment in each subtree (tree.stet and row.stet). It's quickest in regions under 4 GiB.
- **Each of the first 256 teams of eight or more nodes has a *pool*** (ledger.stet). That's a free list of the team's own, so its block is recorded once, and not on every member. A byte is free on a node if it's free in the node's list and in all its pools.

## What makes a search quick
- **The members' lists take turns to move a candidate offset up** to where they next have room, so a stretch that's hopeless for any one of them is skipped (intersection.stet). A refusal has a search of its own (blockers.stet), and so does a private block (steering.stet).
- **A pool lists the holes that its members have in common** (common.stet), so its team's search usually reads just one list. It does so only below its *horizon* (horizon.stet).
- **A small team or a node gets a *guide*** once one of its searches has been long (guides.stet). That lists the places that could still be free for it.
- **A list gets a *trimmed* tree for an alignment** if many of its holes are too short once aligned (trimmed.stet).

## What's worth keeping
Each search notes what it cost (effort.stet), and the ledger then acts on that (learning.stet). budgets.stet explains the three budgets that lower a horizon or give up a pool. A pool never comes back, and its number isn't reused.

None of those choices changes an answer. The records are proved never to hide a free place, or to give out one that's in use. To read those proofs, start at `Ledger.is_valid`, in proofs/ledger.stet. It's only tested that they keep the heap quick.
