ul { margin: 0; padding: 0; list-style: none }
li { margin: 0; border-top: 1px solid var(--rule) }

.fields {
  display: grid;
  align-items: center;
  gap: 0.4rem 1.5rem;
  grid-template-columns: repeat(auto-fill, minmax(max(17rem, 21%), 1fr));
  padding-block: 0.55rem;
}

.what { display: flex; gap: 0.35rem }
.what select { flex: 1; min-width: 0 }

label { gap: 0; margin: 0; color: var(--quiet); font-size: 0.8rem; font-weight: 400 }
label span { display: flex; justify-content: space-between }
strong { color: var(--foreground) }
input { width: 100%; margin: 0 }

footer { display: flex; flex-wrap: wrap; justify-content: space-between; gap: 0.5rem; margin-top: 0.5rem }
