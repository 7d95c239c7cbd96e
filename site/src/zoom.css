.zoom { margin-bottom: 1.25rem }
.zoom svg { display: block; width: calc(100% - 32px); height: 30px; margin: 0 16px -6px }
.zoom rect { fill: var(--faded); opacity: 0.14 }
.zoom rect.chosen { opacity: 0.36 }

.zoom p {
  display: flex;
  flex-wrap: wrap;
  gap: 0 2rem;
  justify-content: space-between;
  margin: 0;
  color: var(--faded);
  font-size: 0.92rem;
}
