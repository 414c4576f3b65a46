.gauge { display: grid; place-items: center; min-height: 2.25rem }

.fuse { display: flex; align-items: center; gap: 0.75rem; width: min(100%, 32rem) }
.fuse span { width: 2.25rem; font-variant-numeric: tabular-nums }
.track { flex: 1; height: 0.4rem; border-radius: 1rem; background: var(--border); overflow: hidden }
.thread { height: 100%; background: var(--primary-text); transform-origin: left }

.changing { opacity: 0; transition: opacity 0.4s 0.2s }
