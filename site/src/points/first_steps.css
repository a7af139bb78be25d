.steps { max-width: 34rem }
ol { display: grid; gap: 0.6rem; margin: 0; font-size: 1.1rem }
