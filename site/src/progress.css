.progress { display: flex; gap: 3px }
.progress span { flex: 1; height: .5rem; border-radius: 2px; background: var(--accent) }
.progress .current { background: var(--success-mark) }

/* The stripes tell it apart for someone who can't tell amber from green. */
.progress .outdated {
  background: repeating-linear-gradient(135deg, var(--warning-mark) 0 4px, var(--warning-soft) 4px 7px);
}
.progress-words { color: var(--muted-foreground); font-size: .875rem }
