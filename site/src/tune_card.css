.secret { --tone-size: 1.2rem; display: grid; grid-template: "title notes cover" "heard notes cover" / 1fr auto auto; align-items: center; gap: 0 .5rem }
h2 { grid-area: title; font-size: 1rem }
button { grid-area: cover }
.notes { grid-area: notes; display: flex; align-items: center; height: calc(1.9 * var(--tone-size)) }
.heard { grid-area: heard; font-size: .9rem }
.success { font-weight: 600 }

@media (min-width: 46rem) {
  .secret { --tone-size: 1.5rem; grid-template: "title title cover" "notes heard heard" / auto 1fr auto; row-gap: .375rem }
  .heard { text-align: end }
}
