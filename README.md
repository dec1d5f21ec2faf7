# Server Drain Planner

A board for placing service copies on machines. It rehearses taking each machine away, and shows what would have nowhere to go. It runs in the browser with no server, and keeps your board there.

It's written in Stet, whose pages are experimental. It has been tried only in Chromium.

    stet run --watch    # serves it at http://127.0.0.1:8080, with Node 22.15 or later
    stet test           # runs the tests, some of them in Chromium
    stet test --scripts # also checks the meters' pixels, with Python 3.10 or later
    stet prove          # proves the claims
    stet release        # writes the site to site/dist

## Using it

1. **Add machines and services,** or play with the example. A service has a size, a number of copies, a minimum that must keep running, and rules about what it stays apart from. Tick *Stops with its machine* for one that has no use anywhere else, such as a log agent.
2. **Place the copies.** Drag them out of the tray, or press *Place for me*. While you hold one, the other machines say whether it fits. A finger rests on a copy to lift it. Space and the arrow keys work on a copy's handle too.
3. **Click a machine's badge.** You get the ordered moves and stops, which *Rehearse* plays on the board. Or you get the copy that stuck, why it did, and any changes that the page found would give a plan.
4. **Copy the runbook, or apply the plan.** Applying it empties the machine on the board and closes it, so that no other badge counts on it until you reopen it.
5. **Press *Plan the upgrade*** for an order in which to upgrade every waiting machine. Choose a round to see its steps and rehearse it, or copy one runbook for them all. Record each round once it's done. A machine's menu also marks it as upgraded or waiting.

Changes to the board can be undone. A board can be downloaded as JSON and opened again, and a script can write one:

    {
      "services": {
        "api": { "needs": { "memory": 4, "processors": 0.5 }, "copies": 2, "minimum": 1, "apart_from": ["api"] }
      },
      "machines": [
        { "name": "alder", "capacity": { "memory": 32, "processors": 8 }, "replicas": [{ "service": "api", "number": 1 }] }
      ]
    }

## The rules

These must always hold:

- Following an offered runbook to its end leaves running exactly the copies that ran before it.
- No step of a runbook, restarts included, overfills a machine, puts together copies that must stay apart, or drops a service below its minimum.
- A machine is called ready for its upgrade only when it's empty and no plan can send it a copy. An upgrade plan counts on such a machine only once its own round has upgraded and reopened it.
- An upgrade plan upgrades a machine only when it's empty. Every waiting machine is in exactly one round or under "No plan found", and no upgraded one is in either.
- Recording a round leaves the later rounds exactly as they were shown.
- Every step of an upgrade plan keeps the rules for runbooks, and each round ends with exactly the copies running that ran before it.
- No plan moves a copy to another machine if its service is ticked *Stops with its machine*. No suggestion puts such a copy on a machine, or takes one off.
- A dragged copy ends where it's let go, or stays where it was.
- A copy that's brought onto the tray, and let go without moving the pointer, ends in the tray. One that's let go where neither a card nor the tray is seen stays where it was.
- A board with no ticked service gets exactly the plans, suggestions and runbooks that it got before there were ticks.

The owner has settled these, where the brief was silent:

- **An unticked service's copy may stop with no replacement** only if you turn on *Let spare copies pause*, and only down to its service's minimum. Such a plan has an amber badge that says so. A minimum of 0 lets a service's last copy pause, and that step warns that the service is down until the machine is back.
- **An offered plan that pauses copies ends by starting them again** on the drained machine, in the order that they were paused. They go back even if that machine is closed, since they aren't new to it. Those steps come after the upgrade, so the badge, *Rehearse* and *Apply to board* leave them out, and applying puts the paused copies in the tray.
- **A ticked service's copies stop with their machine,** with pausing on or off, even if another machine has room. These stops follow all the moves and pauses, largest first. The copies start again after the paused ones, in the order that they stopped, and *Rehearse*, *Apply to board* and recording treat them as paused copies. A file has the tick as `"stops_with_machine": true`. New services, and those of older boards, are unticked. Dragging and *Place for me* take no notice of ticks.
- **A tick doesn't lift a minimum.** If stopping a ticked copy would take its service below its minimum, the machine gets no plan, and its panel says why. So an agent that runs on every machine needs a minimum that's less than its copies.
- **"Place the copies that aren't running" leaves ticked copies in the tray.** It's suggested only if placing the others gives a plan.
- **A badge counts a ticked service's stops as neither moves nor pauses.** A plan that has nothing else has a green badge, "Nothing to move", and can be rehearsed, copied and applied.
- **A service that's already below its minimum blocks a drain.** None of its copies is stopped, even after a replacement has started, so the machines that it's on get no plan. Other machines aren't affected.
- **An empty machine is never closed unasked,** and is called ready for its upgrade only once it's closed. Until then, its panel offers to close it. One that's already upgraded is said to be, and isn't called ready.
- **"Largest" means most memory,** and then most processors. Each copy goes to an upgraded machine if one can take it, and otherwise to a waiting one. Within that group it goes to the one with the least free memory, then the fewest free processors, and then the first on the board. A plan moves only the copies of the machine being drained.
- **A machine is waiting or upgraded.** The mark is part of the board, and a file has it as `"is_upgraded": true`. New machines, and those of older boards, are waiting. *Start a new upgrade* makes them all waiting. *Apply to board* marks nothing, and *Place for me* takes no notice of marks.
- **A round empties one waiting machine** as its badge would, on the board that the previous round left. That machine is then upgraded and open, even if it began closed, and its paused copies restart on it. Rounds are numbered on from the count of upgraded machines. Copies in the tray stay there, and the plan warns of them.
- **The next round goes to a waiting machine that's empty or has a plan** at that point. Those that are empty or have nothing to move come first, then the fewest pauses, not counting ticked services' stops, the most total memory, the most total processors, and the first on the board.
- **When no waiting machine can go next,** the rounds so far are still offered, and the rest are listed with their stuck copies, as things stand after the last round. A spare machine the size of the largest of them, or pausing, is suggested only if every waiting machine would then get a round. The suggestions come above the stuck machines.
- **During any rehearsal,** a badge's or a round's, a line that calls it one and *Back to the board* stay in sight above the cards, and cover none of them.
- **While a round is rehearsed,** the drain badges are hidden, since they're about the board as it stands.
- **Only the first round can be recorded.** That carries it out on the board, restarts included, and marks its machine, as one change that can be undone. A double click records one round.
- **A dragged copy goes to the card that's seen under the pointer,** on any part of it, or to the tray if that's what's seen there. Anywhere else, the spaces between cards included, it stays where it was, and there's nothing to undo.
- **The tray stays under a copy that's held still on any part of it,** by mouse or finger. The machines may scroll behind it, and one that's out of sight can still be reached while a copy is held, on a phone too.
- **A meter's bar shows its services' colors,** however small the copies. Only copies that are wide enough have dividers.
- **In windows as small as 640 × 320,** nothing covers a panel's title, verdict or ×, and a whole step can be read at once. The machines and the tray stay within reach.
- **The board itself can't break a rule.** An edit or a file that would overfill a machine, or put together copies that must stay apart, is refused. A service may be below its minimum, as it is before you've placed it, and is marked.
- **If another tab changes the board,** a plan for the old board isn't applied, and its round isn't recorded. A suggested move isn't made if its copy has left that machine, or its service is now ticked or below its minimum. Undo and Redo start afresh. A form that was open saves only what was changed in it, so the later save wins only where both tabs changed the same field.
- **Escape closes a form,** and discards what was typed in it.
- **A saved board that can't be read is kept.** The warning about it offers its text as a download, exactly as it was stored, and so does the Board menu for as long as it's kept. If several are kept, you get the newest.
- **With 50 machines and 600 copies,** the upgrade's panel opens within three seconds, and costs nothing while it's shut.

A name from a form or a file is trimmed, and each run of white space in it becomes one space.

In a bar, a copy is wide enough for a divider if it's at least a fortieth of the machine. Smaller ones of one color are drawn together.

To scroll during a drag, hold the copy near the top or the bottom of the machines. Where the services follow the machines down the page, as on a phone, the bottom is the tray itself, and holding a copy there scrolls as far as the last machine.

In a short window the panel goes beside the machines, and in the shortest the page scrolls to give it the toolbar's height too.

## Known limits

- The page is meant for up to 50 machines and 600 copies. Larger boards are accepted, but each change freezes the page: for 0.2 seconds at that size, 2.4 at 100 machines and 3,000 copies, and 26 at 500 and 10,000.
- Sizes run from 0.001 to 1,000,000, with at most three decimals, so 0.0625 is refused. For a file, the message doesn't name the service. A service has at most 500 copies.
- Opening a file replaces the board without asking, and Undo can't bring it back after a reload.
- Cutting a service's copies drops the unplaced ones first, and then stops running ones without a word. It can also renumber a running copy, so an earlier runbook may name the wrong one.
- In *Never on a machine with*, Enter chooses the first match, so "api" can give api-gateway.
- A click on a copy's handle lifts it, and a click on another copy then moves it there. A click or a tap on "fits here" cancels that move. On a phone, a swipe that begins on a handle moves or stops the copy.
- A screen reader may be told "Dropped" of a copy that was let go in blank space, and stayed where it was.
- "Reopen" may be suggested for a machine that's still waiting for its upgrade.
- During a badge's rehearsal, the other badges describe the real board, so a machine can say "Empty" while it shows copies. Pauses are counted in "After 2 moves".
- In high contrast, the step that's being rehearsed can't be read, and the meters have no bars.
- With right-to-left names, a step's arrow points from the machine to the copy. The sentence under it is right.
- When a runbook is rendered as Markdown, the details of step 10 and later aren't nested under their step.
- At 640 × 320, a step fits whole with machine names of 54 characters. Much longer names, or long ones on a small upright phone, can make a step that has to be scrolled through.

## What's proved

The proofs cover the code that makes plans and changes the board. They don't cover the page around it, which reads your clicks, drops and forms, and draws the answers. That's only tested. Unless a rule says so, it doesn't promise that the code finishes.

An *attempt* is the planner's try at emptying one machine, and it's a *plan* if it succeeds. The rules are written out in site/src/safety.stet, and claimed in the files named here.

**The board** (board.stet, cluster.stet)

- No machine is over its memory or its processors, and copies that must stay apart don't share one.
- Each copy is in one place at most, and is one of its service's. The unplaced copies are exactly the rest.
- Machines have different names, no name is blank, no minimum is above its service's copies, and every apart rule names a service.
- Every board keeps those rules, whether it comes from an edit, a file or the browser's storage. The check finishes, and refuses nothing that keeps them. Keeping a minimum running isn't one of them, so your own edits can take a service below it.

**The planner** (drain.stet, moves.stet)

- Capacity and staying apart hold during every move, and all of the board's rules hold after it.
- A moving copy is on both machines during its move, and leaves the old one only afterward. No other copy is touched, and no move goes to a closed machine.
- No step takes a service below its minimum, or stops a copy of one that's already below it.
- A ticked service's copy is never sent to another machine. It stops, and only if that leaves its service at its minimum or above.
- An unticked copy is paused only if pausing is allowed, and no other machine could take it at that point. Every copy that isn't paused or stopped is still running at the end.
- The unticked copies leave first, largest first, and then the ticked ones, largest first. A plan ends with its machine empty.
- A copy that moves goes to the tightest fit among the upgraded machines. If none of them can take it, it goes to the tightest fit among the waiting ones.
- The planner gives up on its next copy for only three reasons:
  - Its service is already below its minimum.
  - It's ticked, and stopping it would take its service below its minimum.
  - It's unticked, no other machine can take it at that point, and it can't be paused.
- An attempt always finishes. It never panics, unless a sum overflows.

**Pauses, stops and restarts** (restarts.stet, wording.stet)

- An offered plan has one restart for each copy that it pauses or stops, in the same order. Any other attempt has none.
- Each restart adds its copy to the drained machine, and changes nothing else. Capacity and staying apart hold after it, and it takes no service below its minimum.
- Once an offered plan's moves and restarts are all made, exactly the copies that ran before it are running.
- A move, a pause or a stop has a warning exactly when it leaves its service with no copy running.

**The upgrade** (rounds.stet, upgrade.stet, edits.stet)

- A round's moves are the planner's own, for the board that the previous round left, so all that's said above holds of them and of its restarts.
- A round's machine was waiting, and its moves leave it empty. The round ends in the placement that its moves and restarts do, with that machine upgraded and open, and no other marked, reopened or resized.
- Each round, and the whole upgrade, ends with exactly the copies running that ran before it.
- Every waiting machine is in exactly one round or among the stuck ones, and no upgraded one is in either.
- The rounds end only when the planner gets stuck on every machine that's still waiting. Those are listed in the board's order, as things stand after the last round.
- Recording a round gives the board that it ends in, which keeps the board's rules. It's refused exactly when the board has changed since the plan was made.
- Once the first round is recorded, the new plan's rounds are exactly the rest of the old one's, if pausing is set as it was.
- Starting a new upgrade makes every machine waiting, and changes nothing else.

**The badge** (drain.stet, wording.stet)

- It says "No plan found" exactly when the attempt left a copy on the machine, and "Empty" exactly when the machine had none.
- It says "Nothing to move" exactly when a plan empties a machine that had copies, and they were all ticked.
- Any other plan's badge begins "Drains by pausing" if it pauses a copy, and "Drains in" if not.
- A plan counts as offered, for Apply and the runbook, exactly when it empties a machine that had copies.

**Applying a plan or a suggestion** (edits.stet, remedies.stet)

- Applying a plan gives the placement that its moves end in, with its machine empty and closed, and no mark changed. That keeps the board's rules, takes no service below its minimum, and stops only the copies that the plan pauses or stops. It's refused exactly when the board has changed since the plan was made.
- No suggested change to the board leaves a running copy stopped, alters a service or resizes a machine.
- No suggestion puts a ticked copy on a machine, or takes one off, so one that's in the tray stays there.
- A suggested move takes its copy between the two machines that it names, and moves no other. It isn't made while that service is ticked or below its minimum.

**Other edits** (edits.stet, form_edits.stet)

- Editing, renaming or removing a service leaves the other services as they were, with their copies in place and the apart rules among them.
- When a service is edited, each copy whose number is within its new count stays on its machine.
- When a service's form is merged with another tab's changes, only what you changed in the form can lower its copies or its minimum, lift an apart rule, or change its tick.
- Placing a copy, or putting it in the tray, moves no other. Neither placing one by hand nor *Place for me* adds a copy to a closed machine.
- Editing or removing a machine leaves the others as they were. An edit changes nothing about that machine but its name and its size.
- *Place for me* stops no copy.

## What's checked as it runs

- Each edit's result goes through the board's check, and is refused if it breaks a rule. Only applying a plan and recording a round are proved to pass it.
- Apply and the runbook check on every call that they were given an offered plan, and panic if not. An upgrade's runbook checks that it has a round.

## What's only tested

- How ties are broken. The planner is compared with a plain second one, on generated boards of up to 12 machines with up to 16 copies on each.
- That a board with no ticked service gets what it did before. The badges, suggestions and runbooks of 300 generated boards, with pausing on and off, are compared with a digest of the earlier page's.
- Which waiting machine gets the next round, the round's number, and which copy is named for a stuck machine. Machines are ranked by a quick forecast of their pauses, which is compared with the planner on generated boards. Whole upgrades are compared with a plain planner that tries every machine in every round.
- That an upgrade's two suggestions are offered exactly when they'd give every waiting machine a round, and that recording leaves the stuck machines as they were listed.
- That a failed attempt says that a plan may still exist. One test has a board on which the method does miss a plan.
- Finding the suggested changes, and that each is accepted and gives a plan. The planner is run again with each before it's offered, and the list isn't complete.
- That a service keeps its place in the list and its own apart rules and tick through its form, and that cutting its copies drops the unplaced ones first.
- That a form saves what you typed, to the machine or service that you opened it on, and keeps another tab's change to a size.
- Which open machine *Place for me* chooses, that a copy can be placed by hand where it fits, and closing, reopening, marking and twinning a machine.
- Tidying names. The proof that machines have different names compares them exactly.
- That a runbook's text gives the proved steps, with true figures. Tests follow the badges' runbooks and the upgrade's on 300 generated boards each, and on 300 more with ticks, going by their text alone.
- That only an empty, closed machine is called ready for its upgrade. That no move goes to a closed one is proved.
- That boards from before there were marks or ticks still open.
- Finding the newest unreadable board, and downloading it unchanged.
- That the page calls the proved code with the right board, machine and setting, and draws what it returns. That takes in the badges and their numbers, the buttons, meters, reasons and runbook.
- That a rehearsal says what it is in every scene, and keeps the moving copy in sight.
- That each color has its share of a meter's bar. test/meters.py reads the pixels of the built page, for generated machines of up to 600 copies.
- That a panel's heading and each kind of step can be read in small windows.
- Where a dragged copy lands. Copies are let go at drawn points, by mouse and by finger, on cards with names of up to five lines.
- That the tray stays under a held copy. Copies are held at drawn points of empty and filled trays, in six sizes of window, with a plan open and without.
- Moving by the keys, and the forms, Undo, saving, files and second tabs. Touch is Chromium's imitation of a phone, and hasn't been tried on a real one. The tests imitate a crash of the browser by taking away its local saves.

The three seconds are measured by hand, with `stet profile site/src/large_upgrade.tests`. The slowest of those boards opens its panel in about one.

## The code

It's all in site/src. The rules are in resources, cluster, board, moves, drain, restarts, forecast, rounds, upgrade, edits, form_edits, remedies and pieces, and most of the sentences are in wording. A change to how drain chooses has to be made in forecast too. The state is in store and rehearsal, and the views start at app.stet. The code calls a copy a *replica*, since `copy` is a word of Stet's, and a plan's `moves` take in its pauses and stops.

`Board` is a saved type. After a change to its claim or its check, Stet asks you to confirm with `stet accept` that old boards still read, which takes a few minutes. The board is saved in the `:unsent` area, which outlasts a crash. One in `:local` is read if there's none there, and is never written. unreadable.stet looks in both areas, and relies on how Stet numbers the texts that it sets aside. Stet documents only the first of those keys, so the tests cover the rest.

The page uses Stet's look, icons, sortable, undo, uploads, dialog, toasts, menus, tooltips, shortcuts and MultiSelect. Sortable would drop a copy in the nearest list, so fleet.stet decides where a dragged one lands, and hides the gap anywhere else. That relies on sortable's class for the gap, and on its choosing the first of two lists that overlap, so the tests cover both. Sortable also scrolls the page near the window's edges, so tray.stet pins the tray while a copy is over it. The page leaves out these:

- **data_table,** since the services and a stuck copy's refusals are short lists in a narrow panel, with no columns to sort, and the order of a plan's moves or rounds mustn't change.
- **panes,** since on a phone the services have to follow the machines down the page, and the panel gains nothing from being wider.
- **tabs,** since it's a machine's badge, or *Plan the upgrade*, that chooses what the panel shows.
- **tree_view,** since rounds don't nest, only one is open at a time, and its steps are the numbered list that a badge's plan has.
