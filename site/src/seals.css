.seal {
  display: inline-grid;
  place-items: center;
  width: 1.6rem;
  height: 1.6rem;
  border: 1px dashed #5b5470;
  border-radius: 50%;
  font-size: 0.8rem;
  color: #6f6788;
}

.earned { border: 0; background: radial-gradient(at 30% 25%, #ffeab0, #d1963a); color: #3a2508 }
