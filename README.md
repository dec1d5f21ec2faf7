# Server Drain Planner

A board for placing service copies on machines. It rehearses taking each machine away, and shows what would have nowhere to go. It runs in the browser with no server, and keeps your board there.

It's written in Stet, whose pages are experimental. It has been tried only in Chromium.

    stet run --watch    # serves it at http://127.0.0.1:8080, with Node 22.15 or later
    stet test           # runs the tests, some of them in Chromium
    stet prove          # proves the claims
    stet release        # writes the site to site/dist

## Using it

1. **Add machines and services,** or play with the example. A service has a size, a number of copies, a minimum that must keep running, and rules about what it stays apart from.
2. **Place the copies.** Drag them out of the tray, or press *Place for me*. While you hold one, the other machines say whether it fits. Space and the arrow keys work on a copy's handle too.
3. **Click a machine's badge.** You get the ordered moves, which *Rehearse* plays on the board. Or you get the copy that stuck, why it did, and any changes that the page found would give a plan.
4. **Copy the runbook, or apply the plan.** Applying it empties the machine on the board and closes it, so that no other plan counts on it until you reopen it.

Changes to the board can be undone. A board can be downloaded as JSON and opened again, and a script can write one:

    {
      "services": {
        "api": { "needs": { "memory": 4, "processors": 0.5 }, "copies": 2, "minimum": 1, "apart_from": ["api"] }
      },
      "machines": [
        { "name": "alder", "capacity": { "memory": 32, "processors": 8 }, "replicas": [{ "service": "api", "number": 1 }] }
      ]
    }

## Where the brief was silent

- **May a copy stop with no replacement?** Only if you turn on *Let spare copies pause*, and only down to its service's minimum. Such a plan has an amber badge that says so.
- **What if a service is already below its minimum?** Then none of its copies is stopped, even after a replacement has started, so the machines that it's on get no plan. Other machines aren't affected.
- **What is "largest"?** Most memory, and then most processors. Each copy goes to the machine with the least free memory that can take it. A plan moves only the copies of the machine being drained.
- **Can the board itself break a rule?** An edit or a file that would overfill a machine, or put together copies that must stay apart, is refused. A service may be below its minimum, as it is before you've placed it, and is marked.

Sizes run from 0.001 to 1,000,000, and a service has at most 500 copies. Every badge is worked out again after each change, which took about 0.2 seconds for 50 machines and 600 copies. That grows with the square of the board's size.

## What's proved

The rules are written out in site/src/safety.stet, and claimed in board.stet and drain.stet. For every board, whenever the planner returns:

- No machine is over its memory or its processors, on the board or during or after any move. Copies that must stay apart never share a machine, even for a moment.
- A moving copy is on both machines during its move, and leaves the old one only afterward. No other copy is touched, and no move goes to a closed machine.
- No move takes a service below its minimum, or stops a copy of one that's already below it.
- A copy is paused only if pausing is allowed, and no other machine could take it at that point.
- Copies leave largest first, and a plan ends with its machine empty.
- The planner gives up only if its next copy fits on no other open machine at that point, or that copy's service is below its minimum.

## What's only tested

- That a failed attempt is worded as "No plan found", says that one may still exist, and can't be applied. One test has a board on which the method does miss a plan.
- That the planner finishes, and picks the tightest fit. It's compared with a plain second planner on generated boards.
- The edits, *Place for me*, and applying a plan. Their results all pass through the board's proved check of capacity and staying apart.
- The suggested changes. Each is checked before it's offered, by running the planner again, and the list isn't complete.
- All that the page draws and does: the badges, meters, reasons and runbook, and dragging, forms, Undo, saving and files.

## The code

It's all in site/src. The rules are in resources, cluster, board, moves, drain, edits and remedies, and most of the sentences are in wording. The state is in store and rehearsal, and the views start at app.stet. The code calls a copy a *replica*, since `copy` is a word of Stet's.

The page uses Stet's look, icons, sortable, undo, uploads, dialog, toasts, menus, tooltips, shortcuts and MultiSelect. It leaves out these:

- **data_table,** since the services and a stuck copy's refusals are short lists in a narrow panel, with no columns to sort, and the order of a plan's moves mustn't change.
- **panes,** since on a phone the services have to follow the machines down the page, and the panel gains nothing from being wider.
- **tabs,** since it's a machine's badge that chooses what the panel shows.
