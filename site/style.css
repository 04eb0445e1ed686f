@import "stet/look";

/* The build works out the page's colors from this one. `stet doc PAGE-PARTS.look` has the other settings, and the classes. */
@palette { color: #27476e; gray: warm }

:root { --font-heading: "Iowan Old Style", "Palatino Linotype", Georgia, serif }

.sign-in { width: 100%; max-width: 24rem; margin-inline: auto }
.signed-out { visibility: hidden }
.sign-in-again { width: 26rem; border: 0; background: none; box-shadow: none }
.sign-in-again[open] { display: grid; gap: 1rem }
.sign-in-again > .row { order: -1 }
.sign-in-again::backdrop { background: var(--background) }
fieldset[name=code] { display: contents }
.short-form { max-width: 30rem }

/* Each status of a room has one color, wherever it's shown. */
.is-to_prepare { --tone: light-dark(#6d5f49, #c9b99c) }
.is-preparing { --tone: light-dark(#24599c, #8db8f0) }
.is-waiting { --tone: light-dark(#8f5600, #f0bb5e) }
.is-correcting { --tone: light-dark(#b02f26, #f5978e) }
.is-awaiting_repair { --tone: light-dark(#9c2f7a, #ee9ad3) }
.is-ready { --tone: light-dark(#1a6f43, #74d3a0) }
.is-occupied { --tone: light-dark(#65489b, #bfa9ea) }
.is-out_of_service { --tone: light-dark(#5f6368, #a8adb3) }

/* This keeps the main button of a long screen in view, above the nav on a phone. */
.action-bar {
  position: sticky; bottom: .75rem; display: flex; align-items: center; justify-content: space-between; gap: 1rem;
  padding: .75rem 1rem; border: 1px solid var(--border); border-radius: var(--radius);
  background: var(--card); box-shadow: 0 4px 18px #0002;
}
@media (width <= 48rem) { .action-bar { bottom: 4.25rem } }

/* An instructor's note about what to correct. */
.fault { padding-inline-start: .75rem; border-inline-start: 3px solid var(--destructive); overflow-wrap: anywhere }
