h2 { font-size: 1rem }
.heading { display: flex; align-items: baseline; justify-content: space-between }
p { font-size: .9rem }
ol { display: grid; grid-template-columns: minmax(0, 1fr); margin: 0; padding: 0; list-style: none }

.played li { display: grid; grid-template-columns: minmax(0, 1fr) auto; align-items: center; gap: .125rem .5rem; padding: .375rem .125rem .625rem; border-top: 1px solid var(--border) }
.played li > :global(.melody) { grid-area: 2 / 1 / 3 / 3 }
.played small { overflow: hidden; text-overflow: ellipsis; white-space: nowrap }
.played button { display: flex; align-items: center; justify-content: start; gap: .375rem; min-height: 1.6rem; text-decoration: none }
.success { font-weight: 600 }

.coming { gap: .5rem }
.coming li { display: grid; grid-template-columns: 2.75rem 1fr; align-items: center }

@media (width < 46rem) {
  .played { max-height: 15.5rem; overflow-y: auto }
}
