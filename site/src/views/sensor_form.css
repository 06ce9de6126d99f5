.sensors { display: grid; gap: 0.75rem; grid-template-columns: repeat(auto-fit, minmax(15rem, 1fr)) }

fieldset {
  display: grid;
  gap: 0.5rem;
  grid-template-columns: repeat(2, minmax(0, 1fr));
  min-width: 0;
  margin: 0;
  padding: 0.3rem 0.75rem 0.75rem;
  border: 1px solid var(--rule);
  border-radius: 8px;
}

legend { display: flex; align-items: baseline; gap: 0.5rem; max-width: 100%; margin: 0; padding-inline: 0.3rem }
legend small { color: var(--quiet); font-weight: 400 }
label { margin: 0; font-size: 0.8rem }
input[type=number], select { width: 100%; min-width: 0 }
.source, .origin { grid-column: 1 / -1 }

.tolerance { display: flex; align-items: center; gap: 0.4rem; margin-left: auto }
.tolerance input[type=number] { width: 4.4rem; min-height: 0; height: 1.7rem; padding-inline: 0.45rem }

footer { display: flex; flex-wrap: wrap; align-items: center; justify-content: space-between; gap: 0.5rem; margin-top: 0.7rem }
