svg { display: block; width: 100%; height: clamp(9rem, 100dvh - 30rem, 16rem); }
.blank svg { --wax: var(--rim); --hollow: var(--paper); opacity: 0.4; }

p { min-height: 2lh; margin: 0.5rem 0 0; color: var(--soft-ink); text-align: center; }
.prospect { color: var(--ink); font-weight: 600; }

@media (hover: hover) { .by-finger { display: none; } }
@media (hover: none) { .by-mouse { display: none; } }
