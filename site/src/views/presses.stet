// Keeps a repeated press from landing on whatever the first one brought under the finger.
