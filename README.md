# Server Drain Planner

This page helps you empty machines one at a time for upgrades. You enter your machines and the copies of services that run on them. It rehearses taking each machine away, and gives you the ordered steps, or the copy that would have nowhere to go. It tries one simple method, so "No plan found" doesn't mean that there is none.

It runs in the browser with no server, and keeps your board there. It's written in Stet, whose pages are experimental, and has been tried only in Chromium.

    stet run --watch    # serves it at http://127.0.0.1:8080, with Node 22.15 or later
    stet test           # runs the tests, some of them in Chromium
    stet test --scripts # also checks the meters' pixels, with Python 3.10 or later
    stet prove          # proves the claims
    stet release        # writes the site to site/dist

## From a board to a runbook

Save this as board.json, and open it with the folder button at the top of the page. Memory is in GiB.

```json
{
  "services": {
    "api": { "needs": { "memory": 4, "processors": 0.5 }, "copies": 2, "minimum": 2, "apart_from": ["api"] }
  },
  "machines": [
    { "name": "alder", "capacity": { "memory": 32, "processors": 8 }, "replicas": [{ "service": "api", "number": 1 }] },
    { "name": "birch", "capacity": { "memory": 16, "processors": 4 }, "replicas": [{ "service": "api", "number": 2 }] },
    { "name": "cedar", "capacity": { "memory": 16, "processors": 4 } }
  ]
}
```

Both copies of api must keep running, and they can't share a machine. Click the badge on alder, which says "Drains in 1 move", and press *Copy runbook*. Your clipboard now has this:

```markdown
# Draining alder

1. api #1 → cedar
   - Start on cedar. Once it's up, stop on alder.
   - cedar reaches 4 / 16 GiB and 0.5 / 4 CPU
   - api keeps 2 running, minimum 2
```

## Using it

1. **Add machines and services,** or play with the example that the page starts with. A service's *minimum* is how many of its copies must keep running. Tick *Stops with its machine* for one that has no use elsewhere, such as a log agent. That service is called *ticked*, and its copies *stop* instead of moving.
2. **Place the copies.** Those in the *tray*, below the machines, aren't running. Drag them out, or press *Place for me*. A finger rests on a copy to lift it, and Space and the arrow keys work on its handle. To scroll, hold the copy near the top or the bottom of the machines, or on a phone's tray.
3. **Click a machine's badge.** You get a *plan* that empties it, which *Rehearse* plays on the board. Or you get the copy that stuck, and any *suggestions* that would give a plan. If you turn on *Let spare copies pause*, a copy with nowhere to go may *pause*, which means that it's down until its machine is back.
4. **Copy the runbook, or apply the plan.** Applying it empties the machine on the board and *closes* it, so that it takes no new copies until you reopen it.
5. **Press *Plan the upgrade*** to order the whole job. A machine is *waiting* until it's marked as *upgraded*, and each *round* empties and upgrades one. Rehearse a round, or copy one runbook for them all, and record each round once it's done. A machine's menu also sets its mark, and *Start a new upgrade* makes them all waiting.

Changes to the board can be undone, and the Board menu downloads it. In a file, a service may have `"stops_with_machine": true`, and a machine `"is_upgraded": true` or `"is_closed": true`. Each is false if it's left out, as it is for a new service or machine.

## The rules

These must always hold:

- No step of a runbook overfills a machine, puts together copies that must stay apart, or drops a service below its minimum. Each runbook, and each round, ends with exactly the copies running that ran before it.
- No plan moves a ticked copy, and no suggestion puts one on a machine or takes one off.
- A round upgrades a machine only when it's empty. A machine is called ready for its upgrade only when it's empty and no plan can send it a copy, and an upgrade counts on it only once its round has reopened it.
- Every waiting machine is in exactly one round or under "No plan found", and no upgraded one is in either. Recording a round leaves the later ones as they were shown.
- A dragged copy lands on the card or the tray that's seen under the pointer, on any part of it. Anywhere else, it stays where it was, and there's nothing to undo. The tray stays under a copy that's held on it, and machines that are out of sight can still be reached.

The owner has settled the rest, where the brief was silent.

**Plans**

- A plan moves only its own machine's copies, starting with the one that needs the most memory, and then the most processors. Each goes to an upgraded machine if one can take it, and otherwise to a waiting one. Among those, it goes to the least free memory, then the fewest free processors, and then the first on the board.
- Copies pause only if that's turned on, and only down to their minimum. The badge is then amber. A step that takes a service's last copy warns that it's down.
- Ticked copies stop after all the others, largest first, with pausing on or off, and even if there's room elsewhere. A badge counts them as neither moves nor pauses, so a plan with nothing else has a green "Nothing to move".
- A machine gets no plan if a stop would take a service below its minimum, or if it runs a service that's already below it. So an agent on every machine needs a minimum that's less than its copies.
- A plan ends by restarting its paused and stopped copies on their machine, in the order that they left, even if it's closed. The badge, *Rehearse* and *Apply to board* leave those steps out. Applying puts such copies in the tray, and marks nothing.
- The suggestion to place the copies that aren't running leaves the ticked ones in the tray. Dragging and *Place for me* take no notice of ticks or marks.
- An empty machine is never closed unasked, and is called ready only if it's closed and still waiting. Its panel offers to close it.

**Upgrades**

- A round empties its machine as the badge would, on the board that the last round left. The machine is then upgraded and open, and its copies restart. Rounds are numbered on from the count of upgraded machines. Copies in the tray stay there, with a warning.
- Of the waiting machines that can be emptied, those with nothing to move go first. Next come the fewest pauses, the most memory, the most processors, and the first on the board.
- When none can go next, the rounds so far are still offered, and the rest are listed with their stuck copies, as things stand by then. Above them, a spare machine the size of the largest, or pausing, is suggested if every machine would then get a round.
- Only the first round can be recorded. That carries it out on the board, restarts included, as one change. A double click records one round.

**The page**

- An edit or a file that would overfill a machine, or put together copies that must stay apart, is refused. A service may be below its minimum, and is then marked.
- Names are trimmed, and each run of white space becomes one space. Escape closes a form, and discards what was typed.
- If another tab changes the board, an old plan isn't applied or recorded, and Undo starts afresh. A suggested move isn't made if its copy has left, or its service is now ticked or below its minimum. An open form saves only what was changed in it.
- A saved board that can't be read is kept. The warning and the Board menu offer the newest such text as a download, exactly as it was stored.
- During a rehearsal, a line that calls it one and *Back to the board* stay in sight, and cover no card. A round's rehearsal hides the badges.
- A meter shows its services' colors, however small the copies. Only those that take at least a fortieth of the machine have dividers.
- In windows as small as 640 × 320, nothing covers a panel's title, verdict or ×, a whole step can be read, and the machines and the tray stay within reach.
- With 50 machines and 600 copies, the upgrade's panel opens within three seconds, and costs nothing while it's shut.

## Known limits

- The page is meant for up to 50 machines and 600 copies. Larger boards are accepted, but each change freezes the page: for 0.2 seconds at that size, 2.4 at 100 machines and 3,000 copies, and 26 at 500 and 10,000.
- Sizes run from 0.001 to 1,000,000, with at most three decimals, so 0.0625 is refused. For a file, the message doesn't name the service. A service has at most 500 copies.
- Opening a file replaces the board without asking, and Undo can't bring it back after a reload.
- Cutting a service's copies drops the unplaced ones first, and then stops running ones without a word. It can also renumber a running copy, so an earlier runbook may name the wrong one.
- In *Never on a machine with*, Enter chooses the first match, so "api" can give api-gateway.
- A click on a copy's handle lifts it, and a click on another copy then moves it there. A click or a tap on "fits here" cancels that move. On a phone, a swipe that begins on a handle moves or stops the copy.
- A screen reader may be told "Dropped" of a copy that was let go in blank space, and stayed where it was.
- "Reopen" may be suggested for a machine that's still waiting for its upgrade.
- During a badge's rehearsal, the other badges describe the real board, so a machine can say "Empty" while it shows copies.
- A stuck copy's report counts pauses as moves, as in "After 2 moves".
- In high contrast, the step that's being rehearsed can't be read, and the meters have no bars.
- With right-to-left names, a step's arrow points from the machine to the copy. The sentence under it is right.
- When a runbook is rendered as Markdown, the details of step 10 and later aren't nested under their step.
- At 640 × 320, a step fits whole with machine names of 54 characters. Much longer names, or long ones on a small upright phone, can make a step that has to be scrolled through.

## What's proved

The proofs cover the code that makes plans and changes the board, and not the page around it. The rules are written out in site/src/safety.stet, and claimed in the files named here. Only the board's check and a single machine's planning are proved to finish, and that planning never to panic, unless a sum overflows.

**The board** (board, cluster)

- No board overfills a machine or puts together copies that must stay apart, whether it comes from an edit, a file or storage. Each copy is one of its service's, and is on one machine or in the tray.
- Machines have different names, no name is blank, no minimum is above its copies, and every apart rule names a service. The check refuses nothing that keeps these rules.

**Plans** (drain, moves, restarts, wording)

- A moving copy is on both machines during its move, and leaves the old one only afterward. No other copy is touched, and none moves to a closed machine.
- Capacity and staying apart hold during and after every move and restart. No step takes a service below its minimum, or stops a copy of one that's already below it.
- Copies leave in the order that the rules give, and go to the tightest fit, on an upgraded machine if possible. Ticked copies stop and never move. Any other pauses only if that's allowed and it has nowhere to go.
- The planner gives up only if its next copy's service is below its minimum, or that copy can't move and isn't allowed to pause or stop.
- A plan empties its machine, and restarts there each copy that it paused or stopped, in the same order. Exactly the copies that ran before are then running. A failed attempt has no restarts, and isn't offered.
- A step warns exactly when it leaves its service with no copy running. A badge's words, though not its number, say truly whether the machine was empty, got stuck, paused a copy or had nothing to move.

**Upgrades** (rounds, upgrade, applying)

- Each round is the planner's own plan for a waiting machine, on the board that the last round left. It leaves that machine upgraded and open, marks or reopens no other, and keeps the same copies running.
- Every waiting machine is in exactly one round or is listed as stuck, and no upgraded one is either. The rounds end only when the planner gets stuck on all that are left.
- Applying a plan or recording a round gives the board that it ends in, and is refused exactly when the board has changed. After the first round is recorded, the rounds are the rest of those that were shown, if pausing is set as it was.

**Suggestions and edits** (remedies, placing, machine_edits, service_edits, form_edits)

- No suggestion leaves a running copy stopped, alters a service, resizes a machine, or places or moves a ticked copy. A suggested move takes one copy between the two machines that it names, and isn't made while its service is below its minimum.
- Placing a copy moves no other. Neither that nor *Place for me* adds a copy to a closed machine or stops one.
- Editing or removing a machine or a service leaves the others as they were. An edited machine changes only its name and size, and an edited service keeps in place each copy within its new count. Starting a new upgrade changes only the marks.
- When a service's form is merged with another tab's changes, only what you changed in it can lower its copies or its minimum, lift an apart rule, or change its tick.

Two things are checked on every call instead. Each edit's result goes through the board's check, which only applying and recording are proved to pass. Applying and the runbooks panic if they aren't given a plan.

## What's only tested

- **Ties, and the order of rounds,** are compared with a plain second planner, on generated boards of up to 12 machines. That covers which copy is named for a stuck machine, and the forecast that ranks machines is compared with the real planner.
- **A runbook's text, numbers and figures** are checked by following the runbooks of hundreds of generated boards, going by their words alone. The advice for 300 boards with no ticks is also compared with a digest, and the example above is a test.
- **Finding suggestions** is tested, as is that each gives a plan. The list isn't complete.
- **The remaining edits** are tested by example: where *Place for me* puts a copy, closing, marking and adding machines, cutting copies, tidying names, and saving what was typed in a form.
- **The page** is tested in a browser. That takes in calling the proved code with the right board and drawing its answer, calling a machine ready, rehearsals, small windows, the meters' pixels, the keys, Undo, files, older and unreadable boards, and second tabs.
- **Dragging** is tested at random points, by mouse and by finger. Touch is Chromium's imitation, and so is a crash, which the tests make by taking away local saves.

The three seconds are measured by hand, with `stet profile site/src/large_upgrade.tests`. The slowest of those boards takes about one.

## The code

It's in site/src. It calls a copy a *replica*, since `copy` is a word of Stet's. A plan's `moves` include its pauses and stops, and one that changes machines is a *transfer*.

- The rules are in the files named above. A change to how drain chooses has to be made in forecast too.
- steps orders and numbers a plan, for both the panel and runbook. Most sentences are in wording.
- The state is in store and rehearsal, and the views start at app. All of a drag is in dragging, and the window's layouts are in site/layouts.css.
- The tests' helpers are in support/. safety.stet, model.tests and following.tests must stay independent of the code that they check.

`Board` is a saved type, so after a change to its claim or its check, run `stet accept`. It's saved in the `:unsent` area, which outlasts a crash, and an older one in `:local` is only read. The tests cover two things that Stet doesn't document: how it numbers the unreadable texts that it sets aside, and how sortable marks its gap and chooses between lists that overlap.

The page uses Stet's look, icons, sortable, undo, uploads, dialog, toasts, menus, tooltips, shortcuts and MultiSelect. It leaves out these parts:

- **data_table** isn't used, since the lists are short and narrow, and the order of steps mustn't change.
- **panes** isn't used, since on a phone the services have to follow the machines down the page.
- **tabs** isn't used, since a badge or *Plan the upgrade* chooses what the panel shows.
- **tree_view** isn't used, since rounds don't nest, and only one is open at a time.
