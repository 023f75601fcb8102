# scenes
Scoped scene recall for a mixing console's channel strips, whatever record type they have.
