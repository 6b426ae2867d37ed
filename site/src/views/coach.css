.coach {
  margin: 0.2rem 0;
  padding: 0.6rem 0.75rem;
  border-radius: 0.2rem 0.2rem 0.9rem;
  background: #ffeaa6;
  box-shadow: 0 2px 4px #7a442333;
  font-size: 0.88rem;
  line-height: 1.35;
  rotate: -1deg;
}
