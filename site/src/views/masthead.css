header { display: flex; flex-wrap: wrap; align-items: center; gap: .6rem .5rem }
h1 { flex: 99 1 auto; padding-right: 1rem }
label { flex: 1 1 19rem; display: flex; align-items: center; gap: .5rem; color: var(--muted-foreground); font-weight: 400; white-space: nowrap }
input { flex: 1; min-width: 0; color: var(--foreground); font-weight: 600 }
input::placeholder { font-weight: 400 }
.tools { flex: 1 1 auto; display: flex; flex-wrap: wrap; align-items: center; gap: .25rem }
select { width: auto; margin-right: auto }

@media (max-width: 62rem) {
  h1 { flex-basis: 100% }
}
