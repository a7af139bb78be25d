.owners { max-width: 40rem }
