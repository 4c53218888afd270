.person {
  display: inline-flex;
  align-items: center;
  gap: 0.5rem;
  color: inherit;
  font-weight: 550;
  text-decoration: none;
}

.person:hover > span:last-child { text-decoration: underline }
