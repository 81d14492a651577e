/* Places all that floats at the foot of the screen. On the marking screen that is, from the bottom up,
   the "On stage now" bar, messages, Stet's own notices, and lost taps. The last three share a quarter
   of the screen, and each scrolls in its part of that. src/notice_room.tests measures them.

   A rule such as `body:has(.toast) main` would have the browser restyle every card at each tap. */
body {
  --bar-bottom: 0.75rem;
  --bar-height: 4.5rem; /* This doesn't set it, but has to cover what on_stage_bar.css makes it. */
  --notices-floor: calc(var(--bar-bottom) + var(--bar-height) + 0.75rem);
  --notices-room: 24dvh;
  --toasts-part: 0px;
  --stet-part: 0px;
}

/* On a phone, a director's menu is at the bottom too. Only her bar has buttons. */
@media (max-width: 48rem) { body:has(.on-stage-bar button) { --bar-bottom: 4.5rem } }

/* A kind that isn't showing gets no room, and lost taps have what's left. */
body:has(.dark .toast) { --toasts-part: min(3.5rem, 7dvh) }
body:has(.dark):has(#notices > p, #reload-notice) { --stet-part: calc(var(--notices-room) - var(--toasts-part)) }
body:has(.dark .lost-taps):has(#notices > p, #reload-notice) { --stet-part: min(4.5rem, 9dvh) }

.on-stage-bar, .lost-taps { position: fixed; z-index: 5; max-width: 30rem; margin: 0 auto }
.on-stage-bar { inset: auto 0.75rem var(--bar-bottom) }

.dark .toasts {
  --toasts-inset: auto 0.75rem var(--notices-floor);
  width: auto;
  max-width: 30rem;
  max-height: calc(var(--toasts-part) - 0.25rem) !important; /* It has one in its style attribute. */
  margin: 0 auto;
  overflow-y: auto;
}

/* Stet moves its notices into any dialog that's open. */
.dark ~ :is(#notices, #reload-notice),
:is(.dark, .sign-in-again:has(~ .dark)) :is(#notices, #reload-notice) {
  inset: auto 0.75rem calc(var(--notices-floor) + var(--toasts-part));
  width: auto;
  max-width: 30rem;
  max-height: calc(var(--stet-part) - 0.25rem);
  overflow-y: auto;
  border: 1px solid var(--input);
  background: var(--popover);
  color: var(--foreground);
}

.lost-taps {
  inset: auto 0.75rem calc(var(--notices-floor) + var(--toasts-part) + var(--stet-part));
  max-height: calc(var(--notices-room) - var(--toasts-part) - var(--stet-part));
  overflow-y: auto;
}

/* The end of a screen can be scrolled clear of them. */
main:has(.on-stage-bar) { padding-bottom: calc(var(--bar-height) + 2.5rem) }
.dark main.flow { padding-bottom: calc(var(--notices-floor) + var(--notices-room)) }
