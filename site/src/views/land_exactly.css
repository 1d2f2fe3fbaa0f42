.land { flex: none; background: var(--good); color: var(--ground); font-weight: 600 }
.land:enabled:hover { background: #fff }
.land:focus-visible { outline: 2px solid #fff; outline-offset: 2px }

/* The name keeps to one line, so that a long one can't push the slider down. */
.land-hint { flex: 1; color: #e3eeea; font-size: .82rem; line-height: 1.3 }
.land-name { display: block; contain: inline-size; overflow: hidden; color: #fff; text-overflow: ellipsis; white-space: nowrap }

@media (max-width: 40rem) {
  .land { grid-area: 3 / 3; margin-top: .2rem }
  .land-hint { grid-area: 4 / 1 / auto / -1; margin-top: .2rem }
}
