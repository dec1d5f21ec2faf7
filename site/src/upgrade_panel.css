h2 { text-wrap: wrap }
.rounds { display: grid; grid-template-columns: minmax(0, 1fr); gap: 8px; margin: 0; padding: 0; list-style: none }
li { display: grid; gap: 8px; margin: 0 }

.round {
  display: flex;
  flex-wrap: wrap;
  align-items: center;
  justify-content: space-between;
  gap: 2px 12px;
  padding: 9px 10px;
  border-radius: 8px;
  background: color-mix(in srgb, var(--tone) 10%, var(--paper));
  text-align: start;
}

.round:hover { background: color-mix(in srgb, var(--tone) 17%, var(--paper)) }
.round[aria-expanded="true"] { box-shadow: inset 0 0 0 1.5px var(--tone) }

b, h4 { margin: 0; font: 650 0.85rem/1.5 var(--names) }
.left-over { display: grid; gap: 6px; margin-bottom: 6px }
.record { height: auto; padding-block: 7px; white-space: normal }
